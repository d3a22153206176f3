// What a validator gets to check of a trip that was released to them.
import ./corrections { Corrections }
import ./haul { Haul }
import ./records { Declaration, HaulNumber, Name, Species, weight_of }
import ./standing { Standing }
import ./trip { Trip }

// It shares the trip's hauls and corrections, since there may be no memory for a copy of them.
pub data HaulLog {
  hauls: List<LoggedHaul>,   // as corrected
  declaration: Declaration,  // as corrected
  replaced_hauls: List<ReplacedHaul>,
  replaced_declaration: Declaration?,
  corrections: Frozen<Corrections>,
}

pub data LoggedHaul { number: HaulNumber, record: Standing }

// What arrived of a haul that's corrected or struck.
pub data ReplacedHaul { number: HaulNumber, original: Frozen<Haul> }

// ## What a log has to say

// The log has every haul from one to its last, and for every species they add up to the landing.
pub spec fn HaulLog.is_sound(self) -> Bool {
  @hauls.size == @declaration.last_haul
    and every index in 0..@hauls.size { @hauls[index].number == index + 1 }
    and every species: Species {
      @hauls.sum(each => each.record.weight(species)) == weight_of(@declaration.landed, species)
    }
}

// The log has this trip's declaration, and under each number just the catches of that haul, all as
// corrected. It also has every correction, and just the originals that they replaced.
pub spec fn HaulLog.is_log_of(self, record: Trip) -> Bool {
  record.standing_declaration_spec() == @declaration
    and @hauls.size == record.highest_standing_haul_spec()
    and every index, logged in @hauls {
      logged.number == index + 1 and logged.record == record.standing_haul_spec(index + 1)
    }
    and @corrections == record.corrections
    and @replaced_declaration
      == (if record.corrections.standing_spec(:declaration) is none {
        none
      } else {
        record.declaration
      })
    and are_replaced_in(@replaced_hauls, record)
}

// These are the hauls that have a fragment and are corrected or struck, in order.
spec fn are_replaced_in(listed: [ReplacedHaul], record: Trip) -> Bool {
  every index in 1..listed.size { listed[index - 1].number < listed[index].number }
    and every each in listed {
      is_replaced(record, each.number) and each.original == record.hauls[each.number - 1]
    }
    and every number: HaulNumber {
      if is_replaced(record, number) {
        any each in listed { each.number == number }
      }
    }
}

spec fn is_replaced(record: Trip, number: Int) -> Bool {
  record.has_begun(number) and record.standing_haul_spec(number) is :corrected(_) | :struck
}

// ## Building it

// Only the validator that the trip was released to gets its log.
pub fn for_validator(record: Trip, validator: Name) -> HaulLog? {
  claim (result is not none) == (record.released_to == validator)
  claim if result is some(log) { log.is_sound() and log.is_log_of(record) }

  if record.released_to != validator { return none }

  declaration = record.standing_declaration() else panic("a released trip was declared")
  proof standing.total_ends_at_highest(record.hauls, record.corrections)
  is_redeclared = record.corrections.standing(:declaration) is not none
  HaulLog {
    hauls: logged_hauls(record, declaration.last_haul),
    declaration,
    replaced_hauls: replaced_hauls(record),
    replaced_declaration: if is_redeclared { record.declaration } else { none },
    corrections: record.corrections,
  }
}

fn logged_hauls(record: Trip, last_haul: HaulNumber) -> List<LoggedHaul> {
  claim result.size == last_haul
  claim every index, each in result {
    each.number == index + 1 and each.record == record.standing_haul_spec(index + 1)
  }

  claim every species: Species {
    result.sum(each => each.record.weight(species)) == range_list(1, last_haul + 1)
      .sum(number => record.standing_haul_spec(number).weight(species))
  }

  var logged = List<LoggedHaul>()
  for index in 0..last_haul {
    // The log so far weighs as much as the first `index` hauls.
    invariant every species: Species {
      logged.sum(each => each.record.weight(species))
        == range_list(1, index + 1).sum(number => record.standing_haul_spec(number).weight(species))
    }

    logged.push(LoggedHaul { number: index + 1, record: record.standing_haul(index + 1) })
  }

  logged
}

fn replaced_hauls(record: Trip) -> List<ReplacedHaul> {
  claim are_replaced_in(result, record)

  var replaced = List<ReplacedHaul>()
  for index, original in record.hauls {
    if not original.parts.is_empty() and record.corrections.standing(:haul(index + 1)) is not none {
      replaced.push(ReplacedHaul { number: index + 1, original })
    }
  }

  replaced
}
