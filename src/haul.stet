// Puts one haul's record back together from its fragments.
import ./records { Catch, Comparison, Fragment, HaulNumber, PartNumber, Species, weight_of }

// There's a slot for each part, which is none until that part arrives. There are no slots until
// the first fragment says how many are needed.
pub type Haul { pub readonly parts: List<List<Catch>?> = [] }
  claim @parts.size <= records.max_parts
  claim @parts.is_empty() or any part in @parts { part is not none }

pub spec fn Haul.is_complete_spec(self) -> Bool {
  @parts.size > 0 and every part in @parts { part is not none }
}

// The haul has this part, which hasn't arrived.
pub spec fn Haul.lacks(self, part: Int) -> Bool { @parts.get(part - 1) is some(none) }

pub spec fn Haul.weight(self, species: Species) -> Int {
  @parts.sum(part => if part is some(catches) { weight_of(catches, species) } else { 0 })
}

// Every catch that has arrived, in the order of the parts.
pub spec fn Haul.catches_spec(self) -> [Catch] { @parts.flat_map(part => part else []) }

// Whether this very fragment has arrived.
pub spec fn Haul.holds(self, fragment: Fragment) -> Bool {
  @parts.size == fragment.part_count and @parts[fragment.part - 1] == fragment.catches
}

// Whether what has arrived gave another number of parts, or other catches for this part.
pub spec fn Haul.contradicts(self, fragment: Fragment) -> Bool {
  if @parts.size == fragment.part_count {
    @parts[fragment.part - 1] is some(catches) and catches != fragment.catches
  } else {
    @parts.size > 0
  }
}

pub fn Haul.new() -> Haul { Haul {} }

pub fn Haul.is_complete(self) -> Bool {
  claim result == @is_complete_spec()

  not @parts.is_empty() and @parts.all(part => part is not none)
}

pub fn Haul.missing_parts(self) -> List<PartNumber> {
  claim every part: PartNumber { result.has(part) == @lacks(part) }

  var missing = List<PartNumber>()
  for index, part in @parts {
    if part is none { missing.push(index + 1) }
  }

  missing
}

pub fn Haul.catches(self) -> List<Catch> {
  claim result == @catches_spec()
  claim every species: Species { weight_of(result, species) == @weight(species) }

  var joined = List<Catch>()
  for part in @parts {
    if part is some(arrived) { joined.extend(arrived) }
  }

  joined
}

// Returns a part that has arrived, as its vessel sent it. A haul doesn't know its own number.
pub fn Haul.fragment(self, haul: HaulNumber, part: PartNumber) -> Fragment {
  proved require @parts.get(part - 1) is some(some(_))
  claim result.haul == haul and result.part == part and @holds(result)

  catches = @parts[part - 1] else panic("the part has arrived")
  Fragment { haul, part, part_count: @parts.size, catches }
}

// The first copy of a part always stands, and so does the first number of parts.
pub fn Haul.compare(self, fragment: Fragment) -> Comparison {
  claim (result is :same) == @holds(fragment)
  claim (result is :different) == @contradicts(fragment)

  // Nothing can be stored in a haul that's complete.
  claim if @is_complete_spec() { result is not :new }

  if @parts.is_empty() { return :new }
  if fragment.part_count != @parts.size { return :different }
  first_copy = @parts[fragment.part - 1] else return :new
  if first_copy == fragment.catches { :same } else { :different }
}

pub fn Haul.store(edit self, fragment: Fragment) {
  proved require not @holds(fragment) and not @contradicts(fragment)
  claim @holds(fragment)

  // Nothing changes a part that has arrived, and nothing is made up.
  claim every other: Fragment {
    @holds(other) == ((old self).holds(other) or other == Fragment { ..fragment, haul: other.haul })
  }

  claim every species: Species {
    @weight(species) == (old self).weight(species) + weight_of(fragment.catches, species)
  }

  @parts.grow_to(fragment.part_count, none)
  @parts[fragment.part - 1] = fragment.catches
}
