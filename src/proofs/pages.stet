// Lemmas for privacy.stet, which say that a vessel's page only depends on that vessel's trips.
part of pages

pub proof fn same_held_trips(a: Gate, b: Gate, vessel: Name) {
  require a.agrees_with(b, vessel)
  claim if a.held_trips_of(vessel) returns ours and b.held_trips_of(vessel) returns theirs {
    ours == theirs
  }

  if a.held_trips_of(vessel) returns ours and b.held_trips_of(vessel) returns theirs {
    same_members_sorted(ours, theirs, (x, y) => x < y)
  }
}

proof fn same_filled_page(a: Gate, b: Gate, ids: [TripId]) {
  require every id in ids { a.trip(id) is not none and identical(a.trip(id), b.trip(id)) }
  claim if fill_page(a, ids) returns ours and fill_page(b, ids) returns theirs { ours == theirs }

  if fill_page(a, ids) returns ours and fill_page(b, ids) returns theirs {
    shorter = min(ours.size, theirs.size)
    prove every i in 0..shorter { ours[i] == theirs[i] }
    prove ours[..shorter] == theirs[..shorter]
  }
}

pub proof fn same_vessel_page(a: Gate, b: Gate, vessel: Name, after: Name?) {
  require a.agrees_with(b, vessel)
  claim if vessel_page(a, vessel, after) returns ours
      and vessel_page(b, vessel, after) returns theirs {
    ours == theirs
  }

  same_held_trips(a, b, vessel)
  if a.held_trips_of(vessel) returns ids {
    same_filled_page(a, b, ids.filter(id => if after is some(last) {
      id.trip > last
    } else {
      true
    }))
  }
}
