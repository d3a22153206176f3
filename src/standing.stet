// What stands for each of a trip's hauls and for its declaration, once its corrections are applied.
import ./corrections { Corrections }
import ./haul { Haul }
import ./records { Catch, Declaration, HaulNumber, Species, weight_of }

// What a trip has under a haul's number. It shares the trip's records, since there may be no memory
// for a copy of them.
pub type Standing =
  | unheard                 // Nothing of it has arrived, and no correction names it.
  | original(Frozen<Haul>)  // At least one part has arrived.
  | corrected(Frozen<List<Catch>>)
  | struck

pub spec fn Standing.is_complete_spec(self) -> Bool {
  match self {
    :original(begun) => begun.is_complete_spec()
    :corrected(_) => true
    :unheard | :struck => false
  }
}

pub spec fn Standing.weight(self, species: Species) -> Int {
  match self {
    :original(begun) => begun.weight(species)
    :corrected(catches) => weight_of(catches, species)
    :unheard | :struck => 0
  }
}

// A struck haul counts as never heard of.
pub fn Standing.is_heard_of(self) -> Bool {
  claim result == (self is not :unheard and self is not :struck)

  self is :original(_) | :corrected(_)
}

pub fn Standing.is_complete(self) -> Bool {
  claim result == @is_complete_spec()

  match self {
    :original(begun) => begun.is_complete()
    :corrected(_) => true
    :unheard | :struck => false
  }
}

pub fn Standing.catches(self) -> List<Catch> {
  claim if self is :original(begun) { result == begun.catches_spec() }
  claim if self is :corrected(catches) { result == catches }
  claim every species: Species { weight_of(result, species) == @weight(species) }

  match self {
    :original(begun) => begun.catches()
    :corrected(catches) => catches.value
    :unheard | :struck => []
  }
}

// ## A trip's records, as corrected
// These take a trip's fields, and not the trip, so that a proof can use them halfway through a
// change.

pub spec fn haul_in(originals: [Frozen<Haul>], corrections: Corrections, number: Int) -> Standing {
  valid = HaulNumber.of(number) else return :unheard
  match corrections.standing_spec(:haul(valid))?.change {
    some(:haul(_, catches)) => :corrected(catches)
    some(:strike(_)) => :struck
    else => if originals.get(number - 1) is some(begun) and begun.parts.size > 0 {
      :original(begun)
    } else {
      :unheard
    }
  }
}

// The highest haul up to the limit that's been heard of, or 0.
pub spec fn highest_in(originals: [Frozen<Haul>], corrections: Corrections, limit: Int) -> Int {
  opaque

  claim 0 <= result <= max(limit, 0)
  claim result == 0 or haul_in(originals, corrections, result).is_heard_of()
  claim every number in result + 1..=limit {
    not haul_in(originals, corrections, number).is_heard_of()
  }

  if limit <= 0 { return 0 }
  if haul_in(originals, corrections, limit).is_heard_of() { return limit }
  highest_in(originals, corrections, limit - 1)
}

pub spec fn caught_in(
  originals: [Frozen<Haul>],
  corrections: Corrections,
  species: Species,
) -> Int {
  opaque
  range_list(1, records.max_hauls + 1)
    .sum(number => haul_in(originals, corrections, number).weight(species))
}

pub spec fn declared_in(original: Declaration?, corrections: Corrections) -> Declaration? {
  match corrections.standing_spec(:declaration)?.change {
    some(:declaration(corrected)) => corrected
    else => original
  }
}

pub spec fn landed_in(original: Declaration?, corrections: Corrections, species: Species) -> Int {
  opaque
  declared = declared_in(original, corrections) else return 0
  weight_of(declared.landed, species)
}

// If no other haul changes, the totals change by just as much as this one's.
pub proof fn one_haul_changes(
  originals: [Frozen<Haul>],
  corrections: Corrections,
  new_originals: [Frozen<Haul>],
  new_corrections: Corrections,
  changed: HaulNumber,
) {
  require every number: HaulNumber {
    number == changed
      or haul_in(new_originals, new_corrections, number) == haul_in(originals, corrections, number)
  }

  claim every species: Species {
    caught_in(new_originals, new_corrections, species)
        - haul_in(new_originals, new_corrections, changed).weight(species)
      == caught_in(originals, corrections, species)
        - haul_in(originals, corrections, changed).weight(species)
  } by {
    sum_differs_at(
      range_list(1, records.max_hauls + 1),
      changed - 1,
      number => haul_in(new_originals, new_corrections, number).weight(species),
      number => haul_in(originals, corrections, number).weight(species),
    )
  }
}

// The hauls above the highest that's been heard of add nothing to the totals.
pub proof fn total_ends_at_highest(originals: [Frozen<Haul>], corrections: Corrections) {
  spec last = highest_in(originals, corrections, records.max_hauls)
  claim every species: Species {
    caught_in(originals, corrections, species) == range_list(1, last + 1)
      .sum(number => haul_in(originals, corrections, number).weight(species))
  } by {
    unfold caught_in(originals, corrections, species)
    prove range_list(1, records.max_hauls + 1)
      == range_list(1, last + 1) + range_list(last + 1, records.max_hauls + 1)
  }
}
