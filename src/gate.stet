// All the trips. Nothing here waits or uses a port, so the engine can run it again after a crash.
import bytes { Bytes }
import server/state_machine
import ./records { Message, Receipt, TripId }
import ./trip { Trip }

pub type Gate { trips: Map<TripId, Trip> = Map() }

pub fn Gate.new() -> Gate { Gate {} }

pub fn Gate.receive(edit self, id: TripId, message: Message) -> Receipt {
  @trips.get_or_insert(id, Trip.new()).receive(message)
}

pub fn Gate.trip(self, id: TripId) -> read Trip? { @trips.get(id) }

// ## Snapshots

pub type Row = received(TripId, Message)
pub Row is Bytes

pub Gate is state_machine.InRows {
  Row = Row

  fn each_row(self, save: fn(take Row)) {
    for id, trip in @trips { trip.each_message(message => save(:received(id, message))) }
  }

  fn restore(edit self, row: Row) {
    match row {
      :received(id, message) => _ = @receive(id, message)
    }
  }
}
