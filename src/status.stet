// Works out how one trip stands, and what's holding it back. Validators are shown that, and a
// vessel's reminders are made from it.
import ./corrections { Corrections }
import ./gate { Gate }
import ./haul { Haul }
import ./haul_log { HaulLog }
import ./mismatches { Mismatches }
import ./records { Fragment, HaulNumber, Message, Name, Species, TripId }
import ./trip { Stage, Trip }

// A status shares what it can with its trip, since there may be no memory for a copy.
pub type Gap =
  | hauls(first: HaulNumber, last: HaulNumber)    // Nothing of these has arrived.
  | parts(haul: HaulNumber, begun: Frozen<Haul>)  // the parts that this lacks
  | declaration
  | corrections(arrived: Frozen<Corrections>)  // the numbers that these lack

pub data Status {
  id: TripId,
  stage: Stage,
  gaps: List<Gap>,
  surplus: List<HaulNumber>,  // hauls that are numbered above the declared last one
  struck: List<HaulNumber>,   // hauls that are struck out, and aren't above the last one
  mismatches: Mismatches,     // empty while there are gaps, since the totals aren't known yet
  correction_count: Size,
  conflict_count: Size,
}

// Like the log, the conflicts are shared with the trip, and not copied.
pub data Report { status: Status, log: HaulLog?, conflicts: Frozen<List<Message>> }

// ## What a status has to say

// Until the declaration arrives, the gaps only reach the highest haul that's been heard of.
spec fn last_haul_spec(record: Trip) -> Int {
  if record.standing_declaration_spec() is some(declared) {
    declared.last_haul
  } else {
    record.highest_standing_haul_spec()
  }
}

// The haul has begun, isn't corrected or struck, and has this part, which hasn't arrived.
spec fn lacks_part(record: Trip, number: Int, part: Int) -> Bool {
  record.standing_haul_spec(number) is :original(begun) and begun.lacks(part)
}

// The gap names something, and all that it names is expected and hasn't arrived.
spec fn Gap.is_open_in(self, record: Trip) -> Bool {
  match self {
    :hauls(first, last) => first <= last <= last_haul_spec(record)
      and every number in first..=last { record.standing_haul_spec(number) is :unheard }
    :parts(number, begun) => number <= last_haul_spec(record)
      and record.standing_haul_spec(number) == :original(begun)
      and not begun.is_complete_spec()
    :declaration => record.standing_declaration_spec() is none
    :corrections(arrived) => arrived == record.corrections and not arrived.is_complete_spec()
  }
}

spec fn Gap.asks_for(self, number: Int, part: Int) -> Bool {
  match self {
    :hauls(first, last) => first <= number <= last
    :parts(haul, begun) => haul == number and begun.lacks(part)
    :declaration | :corrections(_) => false
  }
}

spec fn is_missing(record: Trip, number: Int, part: Int) -> Bool {
  record.standing_haul_spec(number) is :unheard or lacks_part(record, number, part)
}

// The gaps are exactly what hasn't arrived, and hasn't been corrected or struck.
spec fn are_gaps_of(listed: [Gap], record: Trip) -> Bool {
  every gap in listed { gap.is_open_in(record) }
    and listed.has(:declaration) == (record.standing_declaration_spec() is none)
    and (record.corrections.is_complete_spec() or listed.last() is some(:corrections(_)))
    and asks_for_all(listed, record, last_haul_spec(record))
}

// The gaps ask for every part that's missing, up to that haul.
spec fn asks_for_all(listed: [Gap], record: Trip, last: Int) -> Bool {
  every number in 1..=last {
    every part in 1..=records.max_parts {
      if is_missing(record, number, part) {
        any gap in listed { gap.asks_for(number, part) }
      }
    }
  }
}

spec fn is_surplus_of(listed: [HaulNumber], record: Trip) -> Bool {
  every number: HaulNumber {
    listed.has(number)
      == (number > last_haul_spec(record) and record.standing_haul_spec(number).is_heard_of())
  }
}

spec fn are_struck_in(listed: [HaulNumber], record: Trip) -> Bool {
  every number: HaulNumber {
    listed.has(number)
      == (number <= last_haul_spec(record) and record.standing_haul_spec(number) is :struck)
  }
}

// Each species that doesn't add up is listed once with its true totals, and no other is.
spec fn are_mismatches_of(listed: Mismatches, record: Trip) -> Bool {
  every species in listed.species() {
    listed.caught(species) == record.caught(species)
      and listed.declared(species) == record.landed(species)
  }
    and every species: Species {
      listed.species().count(each => each == species)
        == if record.caught(species) != record.landed(species) { 1 } else { 0 }
    }
}

pub spec fn Status.describes(self, record: Trip) -> Bool {
  @stage == record.stage()
    and @conflict_count == record.conflicts.size
    and if record.is_withdrawn { @has_no_details() } else { @has_details_of(record) }
}

spec fn Status.has_no_details(self) -> Bool {
  @gaps.size + @surplus.size + @struck.size + @mismatches.size() + @correction_count == 0
}

spec fn Status.has_details_of(self, record: Trip) -> Bool {
  are_gaps_of(@gaps, record)
    and is_surplus_of(@surplus, record)
    and are_struck_in(@struck, record)
    and (if @gaps.is_empty() {
      are_mismatches_of(@mismatches, record)
    } else {
      @mismatches.size() == 0
    })
    and @correction_count == record.corrections.arrived().size
}

// A report has all of the trip's conflicts. It has the log if, and only if, the trip was released
// to the validator who reads it.
pub spec fn Report.describes(self, id: TripId, record: Trip, validator: Name) -> Bool {
  @status.id == id
    and @status.describes(record)
    and @conflicts == record.conflicts
    and (@log is not none) == (record.released_to == validator)
    and if @log is some(log) { log.is_sound() and log.is_log_of(record) } else { true }
}

// There's a report for every trip that has begun, and for no other.
pub spec fn is_report_on(found: Report?, state: Gate, id: TripId, validator: Name) -> Bool {
  if state.trip(id) is some(record) {
    found is some(given) and given.describes(id, record, validator)
  } else {
    found is none
  }
}

// ## Working it out

pub fn report(state: Gate, id: TripId, validator: Name) -> Report? {
  claim is_report_on(result, state, id, validator)

  record = try state.trip(id)
  Report {
    status: status_of(id, record),
    log: haul_log.for_validator(record, validator),
    conflicts: record.conflicts,
  }
}

pub fn status_of(id: TripId, record: Trip) -> Status {
  claim result.id == id and result.describes(record)

  // A trip is never held back without a reason being shown, and no other trip shows one.
  claim (result.stage is :held)
    == (result.gaps.size + result.surplus.size + result.struck.size + result.mismatches.size() > 0)

  if record.is_withdrawn {
    return Status {
      id,
      stage: :withdrawn,
      gaps: [],
      surplus: [],
      struck: [],
      mismatches: Mismatches.empty(),
      correction_count: 0,
      conflict_count: record.conflicts.size,
    }
  }

  missing = gaps(record)
  proof if record.is_fit_for_release_spec() { fit_trip_has_no_gap(record) }
  prove if record.is_fit_for_release_spec() { missing.is_empty() }
  above = surplus(record)
  prove if record.is_fit_for_release_spec() { above.is_empty() }
  struck_out = struck(record)
  prove if record.is_fit_for_release_spec() { struck_out.is_empty() }
  Status {
    id,
    stage: record.stage(),
    surplus: above,
    struck: struck_out,
    mismatches: if missing.is_empty() { mismatches_of(record) } else { Mismatches.empty() },
    gaps: missing,
    correction_count: record.corrections.count(),
    conflict_count: record.conflicts.size,
  }
}

proof fn fit_trip_has_no_gap(record: Trip) {
  require record.is_fit_for_release_spec()
  claim every gap: Gap { not gap.is_open_in(record) }
}

fn last_haul(record: Trip) -> Int {
  claim result == last_haul_spec(record)

  record.standing_declaration()?.last_haul else record.highest_standing_haul()
}

fn gaps(record: Trip) -> List<Gap> {
  claim are_gaps_of(result, record)

  // A vessel never pays to resend what has arrived, and is asked for all that would be of use.
  claim every fragment: Fragment {
    is_asked_for = any gap in result { gap.asks_for(fragment.haul, fragment.part) }
    match record.receipt_for_spec(:fragment(fragment)) {
      :repeated => not is_asked_for
      :stored => is_asked_for
        == (fragment.haul <= last_haul_spec(record)
          and record.standing_haul_spec(fragment.haul) is :unheard | :original(_))
      :conflicting | :withdrawn(_) => true
    }
  }

  var found = haul_gaps(record)
  if record.standing_declaration() is none { found.push(:declaration) }
  if not record.corrections.is_complete() { found.push(:corrections(record.corrections)) }
  found
}

fn haul_gaps(record: Trip) -> List<Gap> {
  claim every gap in result {
    gap is :hauls(_, _) | :parts(_, _) and gap.is_open_in(record)
  }

  claim asks_for_all(result, record, last_haul_spec(record))

  var found = List<Gap>()
  for index in 0..last_haul(record) {
    // The gaps so far are all real, and cover all that's missing of the first `index` hauls.
    invariant every gap in found {
      gap is :hauls(_, _) | :parts(_, _) and gap.is_open_in(record)
    }

    invariant asks_for_all(found, record, index)

    number = index + 1
    match record.standing_haul(number) {
      :original(begun) => if not begun.is_complete() { found.push(:parts(number, begun)) }
      :unheard => if found.last() is some(:hauls(first, last)) and last == number - 1 {
        found[found.size - 1] = :hauls(first, number)
      } else {
        found.push(:hauls(number, number))
      }
      :corrected(_) | :struck => {}
    }
  }

  found
}

fn surplus(record: Trip) -> List<HaulNumber> {
  claim is_surplus_of(result, record)

  var numbers = List<HaulNumber>()
  for number in last_haul(record) + 1..=record.highest_standing_haul() {
    if record.standing_haul(number).is_heard_of() { numbers.push(number) }
  }

  numbers
}

fn struck(record: Trip) -> List<HaulNumber> {
  claim are_struck_in(result, record)

  var numbers = List<HaulNumber>()
  for number in 1..=min(last_haul(record), record.corrections.highest_haul()) {
    if record.standing_haul(number) is :struck { numbers.push(number) }
  }

  numbers
}

fn mismatches_of(record: Trip) -> Mismatches {
  claim if record.standing_declaration_spec() is not none { are_mismatches_of(result, record) }

  landing = record.standing_declaration() else return Mismatches.empty()
  Mismatches(record.balances, landing.landed)
}
