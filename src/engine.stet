// Runs commands on the Gate one at a time, and has each on disk before it's answered.
import bytes { Bytes }
import error
import server/state_machine
import ./gate { Gate }
import ./records { Message, Receipt, TripId }
import ./status { Status }

type Command = receive(TripId, Message)
Command is Bytes

type Query = status(TripId)
type Finding = status(Status?)

pub shared port Engine = state_machine.Machine<Gate, Command, Query, Receipt, error.Error, Finding>

fn execute(edit state: Gate, command: Command) -> Receipt {
  match command {
    :receive(id, message) => state.receive(id, message)
  }
}

fn look_up(state: Gate, query: Query) -> Finding {
  match query {
    :status(id) => :status(state.trip(id).map(record => status.of(id, record)))
  }
}

// Loads what's saved in the folder, and keeps the engine going for as long as `serve` runs.
pub fn run(folder: Path, serve: concurrent fn() fails error.Error) {
  state_machine.run(Engine, folder, Gate.new, execute: execute, look_up: look_up, serve: serve)
}

// ## What connections call

pub fn receive(id: TripId, message: Message) -> Receipt {
  state_machine.execute(Engine, :receive(id, message))
}

pub fn status_of(id: TripId) -> Status? {
  :status(found) = state_machine.look_up(Engine, :status(id))
  found
}
