// One fishing trip, as far as its records have arrived.
import ./haul { Haul }
import ./records { Fragment, Receipt }

// Haul n is at index n - 1, and the list reaches as far as the highest haul that's been heard of.
pub type Trip { pub readonly hauls: List<Haul> = [] }

pub fn Trip.new() -> Trip { Trip {} }

pub fn Trip.receive(edit self, fragment: Fragment) -> Receipt {
  @hauls.grow_to(fragment.haul, Haul.new())
  @hauls[fragment.haul - 1].receive(fragment)
}

// Passes on each fragment that was stored. Receiving them in a new Trip rebuilds this one.
pub fn Trip.each_fragment(self, visit: fn(take Fragment)) {
  for haul_index, haul in @hauls {
    for part_index, part in haul.parts {
      catches = part else continue
      visit(Fragment {
        haul: haul_index + 1,
        part: part_index + 1,
        part_count: haul.parts.size,
        catches,
      })
    }
  }
}
