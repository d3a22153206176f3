// The corrections that have arrived for one trip.
import ./records { Comparison, Correction, CorrectionNumber, HaulNumber, Subject }

// Correction n is at index n - 1, and is none until it arrives. The slots reach the highest `end`
// of those that have.
pub type Corrections { pub readonly slots: List<Correction?> = [] }
  claim @slots.size <= records.max_corrections
  claim every index, slot in @slots {
    if slot is some(stored) { stored.number == index + 1 and stored.end <= @slots.size }
  }
  claim @slots.is_empty()
    or any slot in @slots { slot is some(stored) and stored.end == @slots.size }

// Whether this very correction has arrived.
pub spec fn Corrections.holds(self, correction: Correction) -> Bool {
  @slots.get(correction.number - 1) is some(some(stored)) and stored == correction
}

// Whether another has taken its number.
pub spec fn Corrections.contradicts(self, correction: Correction) -> Bool {
  @slots.get(correction.number - 1) is some(some(stored)) and stored != correction
}

// A correction that has arrived says that this number is in use, but nothing has come under it.
pub spec fn Corrections.lacks(self, number: Int) -> Bool { @slots.get(number - 1) is some(none) }

pub spec fn Corrections.is_complete_spec(self) -> Bool {
  every slot in @slots { slot is not none }
}

// Those that have arrived, by number.
pub spec fn Corrections.arrived(self) -> [Correction] { @slots.filter_map(slot => slot) }

// The highest-numbered correction of the subject that has arrived.
pub spec fn Corrections.standing_spec(self, subject: Subject) -> Correction? {
  opaque

  claim if result is some(found) { @holds(found) and found.change.subject() == subject }
  claim every other: Correction {
    if @holds(other) and other.change.subject() == subject {
      result is some(found) and other.number <= found.number
    }
  }

  index =
    try @slots.find_last_where(slot => slot is some(stored) and stored.change.subject() == subject)
  @slots[index]
}

pub fn Corrections.new() -> Corrections { Corrections {} }

pub fn Corrections.count(self) -> Size {
  claim result == @arrived().size

  @slots.count(slot => slot is not none)
}

pub fn Corrections.is_complete(self) -> Bool {
  claim result == @is_complete_spec()

  @slots.all(slot => slot is not none)
}

pub fn Corrections.missing(self) -> List<CorrectionNumber> {
  claim every number: CorrectionNumber { result.has(number) == @lacks(number) }
  claim result.is_empty() == @is_complete_spec()

  var numbers = List<CorrectionNumber>()
  for index, slot in @slots {
    if slot is none { numbers.push(index + 1) }
  }

  numbers
}

// Returns the correction that stands in place of the original, if there is one.
pub fn Corrections.standing(self, subject: Subject) -> read Correction? {
  claim result == @standing_spec(subject)

  for _, slot in reverse @slots {
    if slot is some(stored) and stored.change.subject() == subject { return stored }
  }

  none
}

// Returns the highest haul that's corrected or struck, or 0.
pub fn Corrections.highest_haul(self) -> Int {
  claim result == 0
    or (HaulNumber.of(result) is some(number) and @standing_spec(:haul(number)) is not none)
  claim every number: HaulNumber {
    if number > result { @standing_spec(:haul(number)) is none }
  }

  var highest = 0
  for slot in @slots {
    if slot is some(stored) and stored.change.subject() is :haul(number) {
      highest = max(highest, number)
    }
  }

  highest
}

// Whether a correction with a higher number has already dealt with this one's subject.
pub fn Corrections.supersedes(self, correction: Correction) -> Bool {
  @standing(correction.change.subject()) is some(other) and other.number > correction.number
}

// The first to take a number always keeps it.
pub fn Corrections.compare(self, correction: Correction) -> Comparison {
  some(some(first_copy)) = @slots.get(correction.number - 1) else return :new
  if first_copy == correction { :same } else { :different }
}

pub fn Corrections.store(edit self, correction: Correction) {
  proved require not @contradicts(correction)
  claim every other: Correction {
    @holds(other) == ((old self).holds(other) or other == correction)
  }

  // It only stands if none with a higher number has its subject, and no other subject is affected.
  claim every subject: Subject {
    earlier = (old self).standing_spec(subject)
    is_outranked = earlier is some(other) and other.number > correction.number
    @standing_spec(subject)
      == if subject == correction.change.subject() and not is_outranked {
        correction
      } else {
        earlier
      }
  }

  @slots.reserve_exact(max(correction.end - @slots.size, 0))
  @slots.grow_to(correction.end, none)
  @slots[correction.number - 1] = correction
}
