// Proves that a snapshot loads back as the gate that was saved. Nothing calls this code.
part of gate

// Loads the rows as the engine does. `each_row` claims that these are the rows that it writes.
pub fn load(rows: [Row], saved: ProofOnly<Gate>) -> Gate {
  proved require rows == saved.rows()

  // It has the same trips, with the same records, conflicts, validators and withdrawals, and the
  // same lists.
  claim every id: TripId {
    result.has_same_trip(saved, id) and result.is_held(id) == saved.is_held(id)
  }

  claim result.queue() == saved.queue()
  claim every validator: Name {
    result.given_to_spec(validator) == saved.given_to_spec(validator)
  }

  // `restore` always finds the trip that it has to release.
  claim before Gate.release_next(state, _) { state.has_ready_trip_spec() }

  spec order = saved.snapshot_order()
  proof order_has_each_trip_once(saved)
  proof order_keeps_lists(saved)
  spec var done = 0
  spec var count = 0  // the rows that have been loaded of the trip after those

  var loaded = Gate.new()
  for at, row in rows {
    invariant 0 <= done <= order.size
      and 0 <= count
      and at == saved.rows_of(order[..done]).size + count
    invariant if count == 0 {
      has_loaded(loaded, saved, order[..done])
    } else {
      done < order.size
        and is_loading(loaded, saved, order[..done], order[done], count)
        and count < trip_rows(order[done], saved.record(order[done])).size
    }

    spec id = order[done]
    spec own_rows = trip_rows(id, saved.record(id))
    proof rows_around(saved, order, done)
    prove saved.trips.has(id) and not order[..done].has(id)
    proof trip_has_a_row(saved.record(id), id)
    prove row == own_rows[count]

    proof row_applies(loaded, saved, order[..done], id, count)

    loaded.restore(row)

    spec count += 1
    prove is_loading(loaded, saved, order[..done], id, count)
    proof if count == own_rows.size { trip_ends(loaded, saved, order[..done], id) }
    spec done += if count == own_rows.size { 1 } else { 0 }
    spec count = if count == own_rows.size { 0 } else { count }
  }

  proof if done < order.size {
    rows_around(saved, order, done)
    trip_has_a_row(saved.record(order[done]), order[done])
  }

  prove done == order.size
  prove has_loaded(loaded, saved, order)
  loaded
}

spec fn Gate.has_same_trip(self, other: Gate, id: TripId) -> Bool {
  @trips.has(id) == other.trips.has(id) and @record(id).is_same_as(other.record(id))
}

// ## Loading one row at a time

spec fn Gate.ready_among(self, ids: [TripId]) -> [TripId] { ids.filter(id => @is_ready(id)) }

spec fn Gate.given_among(self, ids: [TripId], validator: Name) -> [TripId] {
  ids.filter(id => @record(id).released_to == validator)
}

// Just the trips in `done` have been loaded.
spec fn has_loaded(loaded: Gate, saved: Gate, done: [TripId]) -> Bool {
  every id: TripId {
    if done.has(id) { loaded.has_same_trip(saved, id) } else { not loaded.trips.has(id) }
  }
    and loaded.queue() == saved.ready_among(done)
    and every validator: Name {
      loaded.given_to_spec(validator) == saved.given_among(done, validator)
    }
}

// So have the first `count` rows of one more trip.
spec fn is_loading(loaded: Gate, saved: Gate, done: [TripId], next: TripId, count: Int) -> Bool {
  opaque
  not done.has(next)
    and saved.trips.has(next)
    and is_part_way(loaded.record(next), saved.record(next), count)
    and every id: TripId {
      id == next
        or if done.has(id) { loaded.has_same_trip(saved, id) } else { not loaded.trips.has(id) }
    }
    and loaded.queue() == saved.ready_among(done) + loaded.ready_among([next])
    and every validator: Name {
      loaded.given_to_spec(validator)
        == saved.given_among(done, validator) + loaded.given_among([next], validator)
    }
}

proof fn row_applies(before: Gate, saved: Gate, done: [TripId], next: TripId, count: Int) {
  require is_loading(before, saved, done, next, count)
  require 0 <= count < trip_rows(next, saved.record(next)).size
  require saved.record(next).released_to is none or every id in done { not saved.is_ready(id) }
  claim match trip_rows(next, saved.record(next))[count] {
    :received(id, message) => every after: Gate {
      if after.has_received(before, id, message) { is_loading(after, saved, done, next, count + 1) }
    }
    :released(validator) => before.has_ready_trip_spec() and every after: Gate {
      if after.has_released(before, validator) { is_loading(after, saved, done, next, count + 1) }
    }
  }

  unfold is_loading(before, saved, done, next, count)
  next_row_applies(before.record(next), saved.record(next), next, count)
  row = trip_rows(next, saved.record(next))[count]
  if row is :received(_, message) {
    prove every after: Gate {
      if after.has_received(before, next, message) {
        is_loading(after, saved, done, next, count + 1)
      }
    } by {
      prove is_part_way(after.record(next), saved.record(next), count + 1)
      queue_after_message(before, after, saved.ready_among(done), next, message)
      unfold is_loading(after, saved, done, next, count + 1)
    }
  }

  if row is :released(validator) {
    prove before.is_ready(next)
    prove saved.ready_among(done) == []
    prove before.ready_among([next]) == [next]
    prove before.queue() == [next]
    prove every after: Gate {
      if after.has_released(before, validator) { is_loading(after, saved, done, next, count + 1) }
    } by {
      unfold is_loading(after, saved, done, next, count + 1)
      prove is_part_way(after.record(next), saved.record(next), count + 1)
    }
  }
}

proof fn queue_after_message(
  before: Gate,
  after: Gate,
  ahead: [TripId],
  next: TripId,
  message: Message,
) {
  require after.has_received(before, next, message), not ahead.has(next)
  require before.queue() == ahead + before.ready_among([next])
  claim after.queue() == ahead + after.ready_among([next])

  prove ahead.filter(each => each != next) == ahead
  prove before.queue().filter(each => each != next) == ahead
  prove before.ready_among([next]) == if before.is_ready(next) { [next] } else { [] }
}

proof fn trip_ends(loaded: Gate, saved: Gate, done: [TripId], next: TripId) {
  require is_loading(loaded, saved, done, next, trip_rows(next, saved.record(next)).size)
  claim has_loaded(loaded, saved, done + [next])

  unfold is_loading(loaded, saved, done, next, trip_rows(next, saved.record(next)).size)
  all_rows_give_same_trip(loaded.record(next), saved.record(next), next)
  prove loaded.has_same_trip(saved, next)
  prove loaded.is_ready(next) == saved.is_ready(next)
}

// ## The order of the trips

proof fn rows_around(saved: Gate, ids: [TripId], index: Int) {
  require 0 <= index < ids.size
  claim saved.rows_of(ids[..index + 1])
    == saved.rows_of(ids[..index]) + trip_rows(ids[index], saved.record(ids[index]))
  claim saved.rows_of(ids) == saved.rows_of(ids[..index + 1]) + saved.rows_of(ids[index + 1..])
}

proof fn order_has_each_trip_once(saved: Gate) {
  spec order = saved.snapshot_order()
  claim every id: TripId { order.has(id) == saved.trips.has(id) }
  claim every index in 0..order.size { not order[..index].has(order[index]) }

  released_trips_are_listed(saved)
  held_trips_are_listed(saved)
  prove every id: TripId {
    order.count(each => each == id) == if saved.trips.has(id) { 1 } else { 0 }
  }
}

proof fn order_keeps_lists(saved: Gate) {
  spec order = saved.snapshot_order()
  claim saved.ready_among(order) == saved.queue()
  claim every validator: Name {
    saved.given_among(order, validator) == saved.given_to_spec(validator)
  }

  claim every later in 0..order.size {
    every earlier in 0..later {
      saved.record(order[later]).released_to is none or not saved.is_ready(order[earlier])
    }
  }

  released = saved.released_ids(saved.released.size)
  released_ids_are_right(saved, saved.released.size)
  held_trips_are_listed(saved)
  prove every id in saved.queue() { saved.is_ready(id) }
  prove every id in saved.held_ids() { saved.is_held(id) }
  prove every id in saved.withdrawn { saved.record(id).is_withdrawn }
  prove saved.ready_among(released) == []
  prove saved.ready_among(saved.withdrawn) == []
  prove saved.ready_among(saved.queue()) == saved.queue()
  prove saved.ready_among(saved.held_ids()) == []
  prove every validator: Name {
    saved.given_among(released, validator) == saved.given_to_spec(validator)
  }

  prove every validator: Name { saved.given_among(saved.withdrawn, validator) == [] }
  prove every validator: Name { saved.given_among(saved.queue(), validator) == [] }
  prove every validator: Name { saved.given_among(saved.held_ids(), validator) == [] }
}

proof fn held_trips_are_listed(saved: Gate) {
  claim every id: TripId {
    saved.held_ids().count(each => each == id) == if saved.is_held(id) { 1 } else { 0 }
  }
}

proof fn released_trips_are_listed(saved: Gate) {
  spec released = saved.released_ids(saved.released.size)
  claim every id: TripId {
    released.count(each => each == id) == if saved.record(id).released_to is none { 0 } else { 1 }
  } by {
    released_ids_are_right(saved, saved.released.size)
    if saved.record(id).released_to is some(validator) {
      prove saved.given_among(released, validator).count(each => each == id)
        == released.count(each => each == id)
    }
  }
}

proof fn released_ids_are_right(saved: Gate, count: Int) {
  require 0 <= count <= saved.released.size

  spec entries = saved.released.entry_list()[..count]
  claim every validator: Name {
    saved.given_among(saved.released_ids(count), validator)
      == if entries.any(entry => entry.key == validator) {
        saved.given_to_spec(validator)
      } else {
        []
      }
  }

  claim every id in saved.released_ids(count) { saved.record(id).released_to is not none }

  if count > 0 {
    released_ids_are_right(saved, count - 1)
    last = saved.released.entry_list()[count - 1]
    prove last.value == saved.given_to_spec(last.key)
    prove every id in last.value { saved.record(id).released_to == last.key }
    prove every validator: Name {
      saved.given_among(last.value, validator)
        == if validator == last.key { last.value } else { [] }
    }
  }
}
