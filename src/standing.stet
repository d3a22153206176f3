// What a trip has under a haul's number, once its corrections are applied.
import ./haul { Haul }
import ./records { Catch, Species, weight_of }

// It shares the trip's records, since there may be no memory for a copy of them.
pub type Standing =
  | unheard                 // Nothing of it has arrived, and no correction names it.
  | original(Frozen<Haul>)  // At least one part has arrived.
  | corrected(Frozen<List<Catch>>)
  | struck

pub spec fn Standing.is_whole(self) -> Bool {
  match self {
    :original(begun) => begun.is_whole()
    :corrected(_) => true
    :unheard | :struck => false
  }
}

pub spec fn Standing.weight(self, species: Species) -> Int {
  match self {
    :original(begun) => begun.weight(species)
    :corrected(catches) => weight_of(catches, species)
    :unheard | :struck => 0
  }
}

// A struck haul counts as never heard of.
pub fn Standing.is_heard_of(self) -> Bool { self is :original(_) | :corrected(_) }

pub fn Standing.is_complete(self) -> Bool {
  claim result == @is_whole()

  match self {
    :original(begun) => begun.is_complete()
    :corrected(_) => true
    :unheard | :struck => false
  }
}

pub fn Standing.catches(self) -> List<Catch> {
  claim if self is :original(begun) { result == begun.arrived_catches() }
  claim if self is :corrected(catches) { result == catches }
  claim every species: Species { weight_of(result, species) == @weight(species) }

  match self {
    :original(begun) => begun.catches()
    :corrected(catches) => catches.value
    :unheard | :struck => []
  }
}
