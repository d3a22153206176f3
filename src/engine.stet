// Runs commands on the Gate one at a time, and has each on disk before it's answered.
import bytes { Bytes }
import error
import server/state_machine
import ./gate { Gate }
import ./records { Message, Receipt, TripId }
import ./status { Report, Status }

type Command = receive(TripId, Message)
Command is Bytes

pub type Refusal = too_many_trips

type Query = report(TripId) | held(after: TripId?)
type Finding = report(Report?) | statuses(List<Status>)

pub shared port Engine = state_machine.Machine<Gate, Command, Query, Receipt, Refusal, Finding>

// A command that's refused here never reaches the disk.
fn precheck(state: Gate, command: Command) {
  match command {
    :receive(id, _) => if not state.has_room_for(id) { fail Refusal.too_many_trips }
  }
}

fn execute(edit state: Gate, command: Command) -> Receipt {
  match command {
    :receive(id, message) => state.receive(id, message)
  }
}

fn look_up(state: Gate, query: Query) -> Finding {
  match query {
    :report(id) => :report(status.report(state, id))
    :held(after) => :statuses(status.held_page(state, after))
  }
}

// Loads what's saved in the folder, and keeps the engine going for as long as `serve` runs.
pub fn run(folder: Path, serve: concurrent fn() fails error.Error) {
  state_machine.run(
    Engine,
    folder,
    Gate.new,
    execute: execute,
    look_up: look_up,
    serve: serve,
    precheck: precheck,
  )
}

// ## What connections call

pub fn receive(id: TripId, message: Message) -> Receipt {
  state_machine.execute(Engine, :receive(id, message))
}

pub fn report(id: TripId) -> Report? {
  :report(found) = state_machine.look_up(Engine, :report(id)) else wrong_answer()
  found
}

pub fn held_page(after: TripId?) -> List<Status> {
  :statuses(found) = state_machine.look_up(Engine, :held(after)) else wrong_answer()
  found
}

fn wrong_answer() -> never { panic("each kind of call has its own kind of answer") }
