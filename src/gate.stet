// All the trips. Nothing here waits or uses a port, so the engine can run it again after a crash.
part snapshot, proofs/corrections, proofs/reload, proofs/trip_reload, proofs/withdrawals

import bytes { Bytes }
import sorted { SortedMap }
import server/state_machine
import ./haul { Haul }
import ./records {
  Correction, Fragment, HaulNumber, Message, Name, Receipt, TripId, comes_after, is_ascending,
}
import ./trip { Trip }

pub const max_held_per_vessel = 1000
const table_bytes_per_trip = 200  // about what an entry of `trips` takes, without its records

pub type Gate {
  trips: Map<TripId, Trip> = Map(),
  held: SortedMap<TripId, ()> = SortedMap(),  // A SortedSet has no claims for a proof to use.
  ready: Deque<TripId> = Deque(),             // in the order that they became ready
  released: Map<Name, List<TripId>> = Map(),  // for each validator, in the order of release
  withdrawn: List<TripId> = [],               // only for a snapshot to find them by
  releases_toward_shrink: Int = 0,            // only for `release_next` to pace itself by
}
  // Something has arrived of every trip.
  claim every _, record in @trips { not record.has_same_records(Trip.new()) }
  // Each trip that's fit for release, and isn't released or withdrawn, is in the queue once. No
  // other is.
  claim every id: TripId {
    @ready.count(each => each == id) == if @is_ready(id) { 1 } else { 0 }
  }
  // The held trips are those that have begun, and aren't ready, released or withdrawn.
  claim @held.is_valid()
  claim every id: TripId { @held.has(id) == @is_held(id) }
  // Each released trip is on its own validator's list once, and no other trip is.
  claim every validator: Name {
    every id: TripId {
      @given_to_spec(validator).count(each => each == id)
        == if @record(id).released_to == validator { 1 } else { 0 }
    }
  }
  // Each withdrawn trip is on that list once, and no other trip is.
  claim every id: TripId {
    @withdrawn.count(each => each == id) == if @record(id).is_withdrawn { 1 } else { 0 }
  }
  // No trip is forgotten, no complete haul changes, no conflict is dropped, no release is undone or
  // made again, and a withdrawn trip never changes.
  claim every method {
    every id, earlier in old @trips { @trips.get(id) is some(record) and record.follows(earlier) }
  }

// ## Terms for the claims

spec fn Gate.is_ready(self, id: TripId) -> Bool {
  @trips.get(id) is some(record) and record.is_pending() and record.is_fit_for_release_spec()
}

pub spec fn Gate.has_ready_trip_spec(self) -> Bool {
  any id: TripId { @is_ready(id) }
}

pub spec fn Gate.is_held(self, id: TripId) -> Bool {
  @trips.get(id) is some(record) and record.is_pending() and not record.is_fit_for_release_spec()
}

// A trip that nothing has arrived for counts as an empty one.
pub spec fn Gate.record(self, id: TripId) -> Trip { @trips.get(id) else Trip.new() }

pub spec fn Gate.given_to_spec(self, validator: Name) -> [TripId] {
  @released.get(validator) else []
}

pub spec fn Gate.queue(self) -> [TripId] { @ready.into_list() }

// The two gates have the same trips of this vessel. Anything else may differ.
pub spec fn Gate.agrees_with(self, other: Gate, vessel: Name) -> Bool {
  every id: TripId {
    if id.vessel == vessel { identical(@trips.get(id), other.trips.get(id)) }
  }
}

spec fn Gate.keeps_other_trips(self, earlier: Gate, id: TripId) -> Bool {
  every other: TripId {
    other == id or identical(@trips.get(other), earlier.trips.get(other))
  }
}

// This is the earlier gate, after the message. If that makes the trip ready, it joins the back of
// the queue, and the others keep their order.
pub spec fn Gate.has_received(self, earlier: Gate, id: TripId, message: Message) -> Bool {
  @trips.get(id) is some(record)
    and record.has_received(earlier.record(id), message)
    and @keeps_other_trips(earlier, id)
    and identical(@released, earlier.released)
    and @queue()
      == if not @is_ready(id) {
        earlier.queue().filter(each => each != id)
      } else if earlier.is_ready(id) {
        earlier.queue()
      } else {
        earlier.queue() + [id]
      }
}

// This is the earlier gate, after the first trip in its queue was released. That trip goes at the
// end of its validator's list, so a count of those that they've already seen stays good.
pub spec fn Gate.has_released(self, earlier: Gate, validator: Name) -> Bool {
  earlier.queue().first() is some(id)
    and earlier.is_ready(id)
    and earlier.queue() == [id] + @queue()
    and @record(id).is_release_of(earlier.record(id), validator)
    and @keeps_other_trips(earlier, id)
    and every other: Name {
      @given_to_spec(other)
        == earlier.given_to_spec(other) + if other == validator { [id] } else { [] }
    }
}

// They differ at most in the room that they've set aside.
pub spec fn Gate.is_same_as(self, other: Gate) -> Bool {
  every id: TripId { identical(@trips.get(id), other.trips.get(id)) }
    and identical(@held, other.held)
    and @queue() == other.queue()
    and @released == other.released
    and @withdrawn == other.withdrawn
}

// ## Changes and queries

pub fn Gate.new() -> Gate {
  claim result.trips.is_empty()

  Gate {}
}

pub fn Gate.receive(edit self, id: TripId, message: Message) -> Receipt {
  claim result == (old self).record(id).receipt_for_spec(message)
  claim @has_received(old self, id, message)

  // Whatever had arrived is kept, and a message that disagrees with it is reported.
  claim if (old @trips).get(id) is some(earlier) {
    (result is :conflicting | :withdrawn(true) or not earlier.contradicts(message))
      and every other: Message {
        if earlier.holds(other) { @trips[id].holds(other) }
      }
  }

  // A withdrawal is of just the trip that's named, and only a withdrawal is taken for one.
  claim every other: TripId {
    @record(other).is_withdrawn
      == ((old self).record(other).is_withdrawn
        or (other == id and message is :withdrawal and result is :stored))
  }

  edit record = @trips.get_or_insert(id, Trip.new())
  was_ready = record.stage() is :ready
  receipt = record.receive(message)
  match record.stage() {
    :held => {
      // A surplus haul or a correction can hold back a trip that was ready.
      if was_ready { leave_queue(edit @ready, id) }
      _ = @held.put(id, ())
    }
    :ready => if not was_ready {
      _ = @held.remove(id)
      @ready.push_back(id)
    }
    :withdrawn => if receipt is :stored {
      if was_ready { leave_queue(edit @ready, id) }
      _ = @held.remove(id)
      @withdrawn.push(id)
    }
    :released(_) => {}
  }

  receipt
}

// Looks from both ends, since a trip that's being loaded is at the back, and a vessel is likely to
// correct either its newest trips or its oldest.
fn leave_queue(edit queue: Deque<TripId>, id: TripId) {
  proved require queue.count(each => each == id) == 1
  claim queue.into_list() == (old queue).into_list().filter(each => each != id)

  for front in 0..queue.size {
    back = queue.size - 1 - front
    if queue[back] == id { return queue.remove(back) }
    if queue[front] == id { return queue.remove(front) }
  }
}

pub fn Gate.has_ready_trip(self) -> Bool {
  claim result == @has_ready_trip_spec()

  not @ready.is_empty()
}

// Releases the trip that has been ready for longest.
pub fn Gate.release_next(edit self, validator: Name) -> TripId? {
  claim result == (old self).queue().first()
  claim (result is not none) == (old self).has_ready_trip_spec()
  claim if result is none { identical(self, old self) } else { @has_released(old self, validator) }

  id = try @ready.pop_front()
  @trips[id].release(validator)
  @released.get_or_insert(validator, []).push(id)

  // Releases go on when memory is full, so the queue has to give back what the lists take.
  @releases_toward_shrink += 1
  if @releases_toward_shrink > @ready.size / 8 {
    @ready.shrink_to_fit()
    @releases_toward_shrink = 0
  }

  id
}

// Gives back the room that the tables have set aside for more trips. That copies each, so the
// largest is left alone unless its copy fits in the memory that's free.
pub fn Gate.trim(edit self, free_bytes: Size) {
  claim @is_same_as(old self)

  if @trips.size <= free_bytes / table_bytes_per_trip { @trips.shrink_to_fit() }
  @ready.shrink_to_fit()
  @withdrawn.shrink_to_fit()
  for _, edit ids in @released { ids.shrink_to_fit() }
}

pub fn Gate.given_to(self, validator: Name) -> [TripId] {
  claim result == @given_to_spec(validator)

  if @released.get(validator) is some(ids) { ids } else { [] }
}

// The quota only stops new trips, so a vessel that has reached it can still finish its others.
pub fn Gate.has_room_for(self, id: TripId) -> Bool {
  @trips.has(id) or @held_trips_of(id.vessel).size < max_held_per_vessel
}

pub fn Gate.held_trips_of(self, vessel: Name) -> List<TripId> {
  claim every id: TripId { result.has(id) == (@is_held(id) and id.vessel == vessel) }
  claim is_ascending(result)

  start = TripId { vessel, trip: records.lowest_name }
  entries = @held.iter().at_least(start)
  spec listed = keys_in(entries.entries())
  proof entries.is_ascending_when_valid()
  prove is_ascending(listed)
  prove every id in listed { @is_held(id) and id >= start }
  prove every id: TripId {
    if @is_held(id) and id >= start { listed.has(id) }
  }

  prove every id: TripId {
    if id.vessel == vessel { id >= start }
  }

  var ids = List<TripId>()
  for entry in entries {
    invariant listed == ids + keys_in(_rest.entries())
    invariant every id in ids { id.vessel == vessel }

    if entry.key.vessel != vessel { break }
    ids.push(entry.key)
  }

  ids
}

// Returns up to `count` of the trips that are held back, in order of vessel and name.
pub fn Gate.held_trips_after(self, after: TripId?, count: Size) -> List<TripId> {
  claim result.size <= count and is_ascending(result)
  claim every id in result { @is_held(id) and comes_after(id, after) }

  // A trip is only left out if the list is full, and it comes after all of those.
  claim every id: TripId {
    if @is_held(id) and comes_after(id, after) and not result.has(id) {
      result.size == count and every listed in result { listed < id }
    }
  }

  entries = if after is some(start) { @held.iter().greater_than(start) } else { @held.iter() }
  spec waiting = keys_in(entries.entries())
  proof entries.is_ascending_when_valid()
  prove is_ascending(waiting)
  prove every id: TripId {
    if @is_held(id) and comes_after(id, after) { waiting.has(id) }
  }

  var ids = List<TripId>()
  for entry in entries {
    invariant waiting == ids + keys_in(_rest.entries()) and ids.size <= count

    if ids.size == count { break }
    ids.push(entry.key)
  }

  ids
}

spec fn keys_in(entries: [sorted.Entry<TripId, ()>]) -> [TripId] { entries.map(entry => entry.key) }

pub fn Gate.trip(self, id: TripId) -> read Trip? {
  claim identical(result, @trips.get(id))

  @trips.get(id)
}
