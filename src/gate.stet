// All the trips. Nothing here waits or uses a port, so the engine can run it again after a crash.
import bytes { Bytes }
import sorted { SortedSet }
import server/state_machine
import ./records { Message, Name, Receipt, TripId }
import ./trip { Trip }

const max_held_per_vessel = 1000

pub type Gate { trips: Map<TripId, Trip> = Map(), held: SortedSet<TripId> = SortedSet() }

pub fn Gate.new() -> Gate { Gate {} }

pub fn Gate.receive(edit self, id: TripId, message: Message) -> Receipt {
  edit record = @trips.get_or_insert(id, Trip.new())
  receipt = record.receive(message)
  _ = if record.stage() is :held { @held.add(id) } else { @held.remove(id) }
  receipt
}

// The quota only stops new trips, so a vessel that has reached it can still finish its others.
pub fn Gate.has_room_for(self, id: TripId) -> Bool {
  @trips.has(id) or @held_trips_of(id.vessel).size < max_held_per_vessel
}

pub fn Gate.held_trips_of(self, vessel: Name) -> List<TripId> {
  var ids = List<TripId>()
  for id in @held.iter().at_least(TripId { vessel, trip: records.lowest_name }) {
    if id.vessel != vessel { break }
    ids.push(id)
  }

  ids
}

// Returns up to `count` of the trips that are held back, in order of vessel and name.
pub fn Gate.held_trips_after(self, after: TripId?, count: Size) -> List<TripId> {
  var ids = List<TripId>()
  for id in if after is some(start) { @held.iter().greater_than(start) } else { @held.iter() } {
    if ids.size == count { break }
    ids.push(id)
  }

  ids
}

pub fn Gate.trip(self, id: TripId) -> read Trip? { @trips.get(id) }

// ## Snapshots

pub type Row = received(TripId, Message)
pub Row is Bytes

pub Gate is state_machine.InRows {
  Row = Row

  fn each_row(self, save: fn(take Row)) {
    for id, trip in @trips { trip.each_message(message => save(:received(id, message))) }
  }

  fn restore(edit self, row: Row) {
    match row {
      :received(id, message) => _ = @receive(id, message)
    }
  }
}
