// Runs commands on the Gate one at a time, and has each on disk before it's answered.
import bytes { Bytes }
import error
import server/state_machine
import ./gate { Gate }
import ./records { Fragment, Receipt, TripId }

type Command = receive(TripId, Fragment)
Command is Bytes

pub shared port Engine = state_machine.Machine<Gate, Command, (), Receipt, error.Error, ()>

fn execute(edit state: Gate, command: Command) -> Receipt {
  match command {
    :receive(id, fragment) => state.receive(id, fragment)
  }
}

// Loads what's saved in the folder, and keeps the engine going for as long as `serve` runs.
pub fn run(folder: Path, serve: concurrent fn() fails error.Error) {
  state_machine.run(Engine, folder, Gate.new, execute: execute, look_up: (_, _) => (), serve: serve)
}

pub fn receive(id: TripId, fragment: Fragment) -> Receipt {
  state_machine.execute(Engine, :receive(id, fragment))
}
