// All the trips. Nothing here waits or uses a port, so the engine can run it again after a crash.
import bytes { Bytes }
import server/state_machine
import ./records { Fragment, Receipt, TripId }
import ./trip { Trip }

pub type Gate { trips: Map<TripId, Trip> = Map() }

pub fn Gate.new() -> Gate { Gate {} }

pub fn Gate.receive(edit self, id: TripId, fragment: Fragment) -> Receipt {
  @trips.get_or_insert(id, Trip.new()).receive(fragment)
}

// ## Snapshots

pub type Row = received(TripId, Fragment)
pub Row is Bytes

pub Gate is state_machine.InRows {
  Row = Row

  fn each_row(self, save: fn(take Row)) {
    for id, trip in @trips {
      trip.each_fragment(fragment => save(:received(id, fragment)))
    }
  }

  fn restore(edit self, row: Row) {
    match row {
      :received(id, fragment) => _ = @receive(id, fragment)
    }
  }
}
