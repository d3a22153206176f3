// Runs commands on the Gate one at a time, and has each on disk before it's answered.
import bytes { Bytes }
import error
import server/state_machine
import ./gate { Gate }
import ./records { Message, Name, Receipt, TripId }
import ./status { Report, Status }

type Command = receive(TripId, Message) | release_next(validator: Name)
Command is Bytes

type Answer = received(Receipt) | released(Report)
type Refusal = too_many_trips | none_ready

type Query = report(TripId, validator: Name) | held(after: TripId?)
type Finding = report(Report?) | statuses(List<Status>)

pub shared port Engine = state_machine.Machine<Gate, Command, Query, Answer, Refusal, Finding>

// A command that's refused here never reaches the disk.
fn precheck(state: Gate, command: Command) {
  match command {
    :receive(id, _) => if not state.has_room_for(id) { fail Refusal.too_many_trips }
    :release_next(_) => if not state.has_ready_trip() { fail Refusal.none_ready }
  }
}

fn execute(edit state: Gate, command: Command) -> Answer {
  match command {
    :receive(id, message) => :received(state.receive(id, message))
    :release_next(validator) => {
      id = state.release_next(validator) else fail Refusal.none_ready
      :released(status.report(state, id, validator) else panic("a released trip exists"))
    }
  }
}

fn look_up(state: Gate, query: Query) -> Finding {
  match query {
    :report(id, validator) => :report(status.report(state, id, validator))
    :held(after) => :statuses(status.held_page(state, after))
  }
}

// Trips can still be released when memory is too short to take more records.
fn may_grow(command: Command) -> Bool { command is :receive(_, _) }

// Loads what's saved in the folder, and keeps the engine going for as long as `serve` runs.
pub fn run(folder: Path, serve: concurrent fn() fails error.Error) {
  state_machine.run(
    Engine,
    folder,
    Gate.new,
    state_machine.Config<Command> { may_grow: may_grow },
    execute: execute,
    look_up: look_up,
    serve: serve,
    precheck: precheck,
  )
}

// ## What connections call

// Returns none if the message would start a trip, and its vessel has reached the quota.
pub fn receive(id: TripId, message: Message) -> Receipt? {
  answer = state_machine.execute(Engine, :receive(id, message)) catch Refusal(_) { return none }
  :received(receipt) = answer else wrong_answer()
  receipt
}

// Returns none if no trip is ready.
pub fn release_next(validator: Name) -> Report? {
  answer = state_machine.execute(Engine, :release_next(validator)) catch Refusal(_) { return none }
  :released(trip) = answer else wrong_answer()
  trip
}

pub fn report(id: TripId, validator: Name) -> Report? {
  :report(found) = state_machine.look_up(Engine, :report(id, validator)) else wrong_answer()
  found
}

pub fn held_page(after: TripId?) -> List<Status> {
  :statuses(found) = state_machine.look_up(Engine, :held(after)) else wrong_answer()
  found
}

fn wrong_answer() -> never { panic("each kind of call has its own kind of answer") }
