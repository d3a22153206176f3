// Puts one haul's record back together from its fragments.
import ./records { Catch, Fragment, Receipt }

// There's a slot for each part, which is none until that part arrives. There are no slots until
// the first fragment says how many are needed.
pub type Haul { pub readonly parts: List<List<Catch>?> = [] }

pub fn Haul.new() -> Haul { Haul {} }

pub fn Haul.is_complete(self) -> Bool {
  not @parts.is_empty() and @parts.all(part => part is not none)
}

// The catches that have arrived, in the order of their parts.
pub fn Haul.catches(self) -> List<Catch> {
  var joined = List<Catch>()
  for part in @parts {
    if part is some(arrived) { joined.extend(arrived) }
  }

  joined
}

// Says what receiving the fragment would do. The first copy of a part always stands.
pub fn Haul.compare(self, fragment: Fragment) -> Receipt {
  if @parts.is_empty() { return :stored }
  if fragment.part_count != @parts.size { return :conflicting }
  first_copy = @parts[fragment.part - 1] else return :stored
  if first_copy == fragment.catches { :repeated } else { :conflicting }
}

pub fn Haul.receive(edit self, fragment: Fragment) -> Receipt {
  receipt = @compare(fragment)
  if receipt is :stored {
    @parts.grow_to(fragment.part_count, none)
    @parts[fragment.part - 1] = fragment.catches
  }

  receipt
}
