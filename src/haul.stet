// Puts one haul's record back together from its fragments.
import ./records { Catch, Fragment, PartNumber, Receipt, Species, weight_of }

// There's a slot for each part, which is none until that part arrives. There are no slots until
// the first fragment says how many are needed.
pub type Haul { pub readonly parts: List<List<Catch>?> = [] }
  claim @parts.size <= records.max_parts
  claim @parts.is_empty() or any part in @parts { part is not none }

pub spec fn Haul.is_whole(self) -> Bool {
  @parts.size > 0 and every part in @parts { part is not none }
}

// The haul has this part, which hasn't arrived.
pub spec fn Haul.lacks(self, part: Int) -> Bool { @parts.get(part - 1) is some(none) }

pub spec fn Haul.weight(self, species: Species) -> Int {
  @parts.sum(part => if part is some(catches) { weight_of(catches, species) } else { 0 })
}

// Every catch that has arrived, in the order of the parts.
pub spec fn Haul.arrived_catches(self) -> [Catch] { @parts.flat_map(part => part else []) }

// Whether this very fragment has arrived.
pub spec fn Haul.holds(self, fragment: Fragment) -> Bool {
  @parts.size == fragment.part_count and @parts[fragment.part - 1] == fragment.catches
}

// Whether what has arrived gave another number of parts, or other catches for this part.
pub spec fn Haul.contradicts(self, fragment: Fragment) -> Bool {
  if @parts.size == fragment.part_count {
    @parts[fragment.part - 1] is some(catches) and catches != fragment.catches
  } else {
    @parts.size > 0
  }
}

pub fn Haul.new() -> Haul { Haul {} }

pub fn Haul.is_complete(self) -> Bool {
  claim result == @is_whole()

  not @parts.is_empty() and @parts.all(part => part is not none)
}

pub fn Haul.missing_parts(self) -> List<PartNumber> {
  claim every part: PartNumber { result.has(part) == @lacks(part) }

  var missing = List<PartNumber>()
  for index, part in @parts {
    if part is none { missing.push(index + 1) }
  }

  missing
}

pub fn Haul.catches(self) -> List<Catch> {
  claim result == @arrived_catches()
  claim every species: Species { weight_of(result, species) == @weight(species) }

  var joined = List<Catch>()
  for part in @parts {
    if part is some(arrived) { joined.extend(arrived) }
  }

  joined
}

// Says what receiving the fragment would do. The first copy of a part always stands.
pub fn Haul.compare(self, fragment: Fragment) -> Receipt {
  if @parts.is_empty() { return :stored }
  if fragment.part_count != @parts.size { return :conflicting }
  first_copy = @parts[fragment.part - 1] else return :stored
  if first_copy == fragment.catches { :repeated } else { :conflicting }
}

pub fn Haul.receive(edit self, fragment: Fragment) -> Receipt {
  claim (result is :repeated) == (old self).holds(fragment)
  claim (result is :conflicting) == (old self).contradicts(fragment)
  claim if result is :stored { @holds(fragment) } else { self == old self }

  // Nothing changes a haul that's complete, or any part that has arrived, and nothing is made up.
  claim if (old self).is_whole() { self == old self }
  claim every other: Fragment {
    @holds(other)
      == ((old self).holds(other)
        or (result is :stored and other == Fragment { ..fragment, haul: other.haul }))
  }

  claim every species: Species {
    @weight(species)
      == (old self).weight(species)
        + if result is :stored { weight_of(fragment.catches, species) } else { 0 }
  }

  receipt = @compare(fragment)
  if receipt is :stored {
    @parts.grow_to(fragment.part_count, none)
    @parts[fragment.part - 1] = fragment.catches
  }

  receipt
}
