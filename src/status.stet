// What validators are told about a trip, such as what's holding it back.
import ./gate { Gate }
import ./haul { Haul }
import ./records { HaulNumber, Message, Name, PartNumber, Species, TripId }
import ./trip { HaulLog, Stage, Trip }

const max_trips_per_page = 100
const max_details_per_page = 10_000

pub type Gap =
  | hauls(first: HaulNumber, last: HaulNumber)  // Nothing of these has arrived.
  | parts(haul: HaulNumber, missing: List<PartNumber>)
  | declaration

pub data Mismatch { species: Species, caught: Int, declared: Int }

pub data Status {
  id: TripId,
  stage: Stage,
  gaps: List<Gap>,
  surplus: List<HaulNumber>,   // hauls that are numbered above the declared last one
  mismatches: List<Mismatch>,  // empty while there are gaps, since the totals aren't known yet
  conflict_count: Size,
}

pub data Report { status: Status, log: HaulLog?, conflicts: List<Message> }

// A report has all of the trip's conflicts. It has the log if, and only if, the trip was released
// to the validator who reads it.
pub spec fn Report.describes(self, id: TripId, record: Trip, validator: Name) -> Bool {
  @status.id == id
    and @conflicts == record.conflicts
    and (@log is not none) == (record.released_to == validator)
    and if @log is some(log) { log.is_sound() and log.is_log_of(record) } else { true }
}

pub fn report(state: Gate, id: TripId, validator: Name) -> Report? {
  claim (result is not none) == (state.trip(id) is not none)
  claim if result is some(found) { found.describes(id, state.record(id), validator) }

  record = try state.trip(id)
  Report {
    status: status_of(id, record),
    log: record.log_for(validator),
    conflicts: record.conflicts,
  }
}

// Returns the next page of the trips that are held back. It's only empty if there are no more.
pub fn held_page(state: Gate, after: TripId?) -> List<Status> {
  first_page(state, state.held_trips_after(after, max_trips_per_page))
}

// The same, for just one vessel's trips.
pub fn vessel_page(state: Gate, vessel: Name, after: Name?) -> List<Status> {
  first_page(state, state.held_trips_of(vessel)
    .filter(id => if after is some(last) { id.trip > last } else { true }))
}

fn first_page(state: Gate, ids: [TripId]) -> List<Status> {
  var page = List<Status>(), details = 0
  for id in ids.first_items(max_trips_per_page) {
    entry = status_of(id, state.trip(id) else panic("a listed trip exists"))
    details += entry.gaps.size + entry.surplus.size + entry.mismatches.size
    page.push(entry)
    if details >= max_details_per_page { break }
  }

  page
}

// Returns a page of the trips that a validator has been given, leaving out the first `skipped`.
pub fn released_page(state: Gate, validator: Name, skipped: Size) -> List<Status> {
  ids = state.trips_released_to(validator)
  if skipped >= ids.size { return [] }
  first_page(state, ids[skipped..])
}

fn status_of(id: TripId, record: Trip) -> Status {
  missing = gaps(record)
  Status {
    id,
    stage: record.stage(),
    surplus: surplus(record),
    mismatches: if missing.is_empty() { mismatches(record) } else { [] },
    gaps: missing,
    conflict_count: record.conflicts.size,
  }
}

// Until the declaration arrives, the gaps only reach the highest haul that's been heard of.
fn gaps(record: Trip) -> List<Gap> {
  last_haul: Int = record.declaration?.last_haul else record.hauls.size
  var found = List<Gap>()
  for number in 1..=last_haul {
    if record.hauls.get(number - 1) is some(begun) and not begun.parts.is_empty() {
      if not begun.is_complete() { found.push(:parts(number, missing_parts(begun))) }
    } else if found.last() is some(:hauls(first, last)) and last == number - 1 {
      found[found.size - 1] = :hauls(first, number)
    } else {
      found.push(:hauls(number, number))
    }
  }

  if record.declaration is none { found.push(:declaration) }
  found
}

fn missing_parts(begun: Haul) -> List<PartNumber> {
  var missing = List<PartNumber>()
  for index, part in begun.parts {
    if part is none { missing.push(index + 1) }
  }

  missing
}

fn surplus(record: Trip) -> List<HaulNumber> {
  declared = record.declaration else return []
  var numbers = List<HaulNumber>()
  for index in declared.last_haul..record.hauls.size {
    if not record.hauls[index].parts.is_empty() { numbers.push(index + 1) }
  }

  numbers
}

fn mismatches(record: Trip) -> List<Mismatch> {
  landing = record.declaration else return []
  var found = List<Mismatch>()
  for species, balance in record.balances {
    if balance == 0 { continue }
    declared =
      landing.landed.filter(entry => entry.species == species).sum(entry => entry.kilograms)
    found.push(Mismatch { species, caught: declared + balance, declared })
  }

  found.sorted_by(each => each.species[..])
}
