// Cuts lists of trips into pages of their statuses, for `HELD`, `MINE` and a vessel's reminders.
part proofs/pages

import ./gate { Gate }
import ./records { Name, TripId, comes_after, is_ascending }
import ./status { Status, status_of }

const max_trips_per_page = 100
const max_details_per_page = 1000  // so that a page can still be sent when memory is full

// ## What a page has to have

// The page has the statuses of the first of these trips, and is only empty if there are none.
spec fn is_page_of(page: [Status], state: Gate, ids: [TripId]) -> Bool {
  min(ids.size, 1) <= page.size <= ids.size and every index, entry in page {
    entry.id == ids[index] and entry.describes(state.record(entry.id))
  }
}

// The page has the first of the held trips that come after that one, with none skipped, and is only
// empty if there are none. If a vessel is given, only its trips count.
pub spec fn is_held_page(page: [Status], state: Gate, vessel: Name?, after: TripId?) -> Bool {
  is_ascending(page.map(entry => entry.id))
    and every entry in page {
      is_due(state, entry.id, vessel, after) and entry.describes(state.record(entry.id))
    }
    and every id: TripId {
      if is_due(state, id, vessel, after) {
        page.last() is some(last) and (id > last.id or any entry in page { entry.id == id })
      }
    }
}

spec fn is_due(state: Gate, id: TripId, vessel: Name?, after: TripId?) -> Bool {
  state.is_held(id) and comes_after(id, after) and (vessel is none or vessel == id.vessel)
}

pub spec fn is_vessel_page(page: [Status], state: Gate, vessel: Name, after: Name?) -> Bool {
  is_held_page(
    page,
    state,
    vessel,
    if after is some(trip) { TripId { vessel, trip } } else { none },
  )
}

pub spec fn is_released_page(page: [Status], state: Gate, validator: Name, skipped: Int) -> Bool {
  ids = state.given_to_spec(validator)
  is_page_of(page, state, if 0 <= skipped < ids.size { ids[skipped..] } else { [] })
}

spec fn details_in(page: [Status]) -> Int {
  page.sum(
    entry => entry.gaps.size + entry.surplus.size + entry.struck.size + entry.mismatches.size()
  )
}

// ## Making pages

// Returns the next page of the trips that are held back. It's only empty if there are no more.
pub fn held_page(state: Gate, after: TripId?) -> List<Status> {
  claim is_held_page(result, state, none, after)

  fill_page(state, state.held_trips_after(after, max_trips_per_page))
}

// The same, for just one vessel's trips.
pub fn vessel_page(state: Gate, vessel: Name, after: Name?) -> List<Status> {
  claim is_vessel_page(result, state, vessel, after)

  ids = state.held_trips_of(vessel)
    .filter(id => if after is some(last) { id.trip > last } else { true })

  // Without these steps, the proof takes a long search.
  proof {
    start: TripId? = if after is some(trip) { TripId { vessel, trip } } else { none }
    prove is_ascending(ids)
    prove every id: TripId { ids.has(id) == is_due(state, id, vessel, start) }
  }

  fill_page(state, ids)
}

// Returns a page of the trips that a validator has been given, leaving out the first `skipped`.
pub fn released_page(state: Gate, validator: Name, skipped: Size) -> List<Status> {
  claim is_released_page(result, state, validator, skipped)

  ids = state.given_to(validator)
  if skipped >= ids.size { return [] }
  fill_page(state, ids[skipped..])
}

// Takes as many of the trips as fit in one page, from the front.
fn fill_page(state: Gate, ids: [TripId]) -> List<Status> {
  proved require every id in ids { state.trip(id) is not none }
  claim is_page_of(result, state, ids)
  claim every entry in result {
    record = state.record(entry.id)
    status_of(entry.id, record) returns _ and entry == status_of(entry.id, record)
  }

  // The page ends as soon as it reaches one of its limits.
  claim result.size <= max_trips_per_page
  claim every count in 0..result.size { details_in(result[..count]) < max_details_per_page }
  claim result.size == min(ids.size, max_trips_per_page)
    or details_in(result) >= max_details_per_page

  var page = List<Status>(), details = 0
  for id in ids.first_items(max_trips_per_page) {
    entry = status_of(id, state.trip(id) else panic("a listed trip exists"))
    details += entry.gaps.size + entry.surplus.size + entry.struck.size + entry.mismatches.size()
    page.push(entry)
    if details >= max_details_per_page { break }
  }

  page
}
