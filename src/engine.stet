// Runs commands on the Gate one at a time, and has each on disk before it's answered.
part proofs/privacy

import bytes { Bytes }
import error
import server/state_machine
import ./gate { Gate }
import ./memory
import ./pages
import ./records { Message, Name, Receipt, TripId }
import ./status { Report, Status }

const ready_key = "ready"

type Command = receive(TripId, Message) | release_next(validator: Name) | trim(free_bytes: Size)
Command is Bytes

type Answer = received(Receipt, has_ready_trip: Bool) | released(Frozen<Report>) | trimmed
type Refusal = too_many_trips | none_ready

type Query =
  | report(TripId, validator: Name)
  | held(after: TripId?)
  | held_by(vessel: Name, after: Name?)
  | released(validator: Name, skipped: Size)

// What may be large is Frozen, so that it isn't copied on its way to the connection.
type Finding = report(Frozen<Report?>) | statuses(Frozen<List<Status>>)

pub shared port Engine = state_machine.Machine<Gate, Command, Query, Answer, Refusal, Finding>

// A command that's refused here never reaches the disk.
fn precheck(state: Gate, command: Command) {
  claim fails == match command {
    :receive(id, _) =>
      state.trip(id) is none and state.held_trips_of(id.vessel).size >= gate.max_held_per_vessel
    :release_next(_) => not state.has_ready_trip_spec()
    :trim(_) => false
  }

  match command {
    :receive(id, _) => if not state.has_room_for(id) { fail Refusal.too_many_trips }
    :release_next(_) => if not state.has_ready_trip() { fail Refusal.none_ready }
    :trim(_) => {}
  }
}

fn execute(edit state: Gate, command: Command) -> Answer {
  claim fails == (command is :release_next(_) and not (old state).has_ready_trip_spec())
  claim if fails { identical(state, old state) }
  claim if command is :trim(_) { state.is_same_as(old state) }

  claim if succeeds and command is :receive(id, message) {
    state.has_received(old state, id, message)
      and result is :received(receipt, has_ready_trip)
      and receipt == (old state).record(id).receipt_for_spec(message)
      and has_ready_trip == state.has_ready_trip_spec()
  }

  claim if succeeds and command is :release_next(validator) {
    state.has_released(old state, validator)
      and result is :released(given)
      and (old state).queue().first() is some(id)
      and given.describes(id, state.record(id), validator)
      and given.log is not none
  }

  // A withdrawal is only confirmed once it's made. From then on the trip never changes, and it's
  // never released.
  claim if succeeds
      and command is :receive(id, :withdrawal)
      and result is :received(:stored | :repeated, _) {
    state.record(id).is_withdrawn
  }

  claim every id: TripId {
    if (old state).record(id).is_withdrawn { state.record(id).is_same_as((old state).record(id)) }
  }

  claim if succeeds and result is :released(given) {
    not (old state).record(given.status.id).is_withdrawn
  }

  match command {
    :receive(id, message) => {
      receipt = state.receive(id, message)
      :received(receipt, state.has_ready_trip())
    }
    :release_next(validator) => {
      id = state.release_next(validator) else fail Refusal.none_ready
      :released(Frozen.of(status.report(state, id, validator) else panic("a released trip exists")))
    }
    :trim(free_bytes) => {
      state.trim(free_bytes)
      :trimmed
    }
  }
}

fn look_up(state: Gate, query: Query) -> Finding {
  claim match query {
    :report(id, validator) =>
      result is :report(found) and status.is_report_on(found, state, id, validator)
    :held(after) => result is :statuses(trips) and pages.is_held_page(trips, state, none, after)
    :held_by(vessel, after) =>
      result is :statuses(trips) and pages.is_vessel_page(trips, state, vessel, after)
    :released(validator, skipped) =>
      result is :statuses(trips) and pages.is_released_page(trips, state, validator, skipped)
  }

  match query {
    :report(id, validator) => :report(Frozen.of(status.report(state, id, validator)))
    :held(after) => :statuses(Frozen.of(pages.held_page(state, after)))
    :held_by(vessel, after) => :statuses(Frozen.of(pages.vessel_page(state, vessel, after)))
    :released(validator, skipped) =>
      :statuses(Frozen.of(pages.released_page(state, validator, skipped)))
  }
}

// Trips can still be released when memory is too short to take more records.
fn may_grow(command: Command) -> Bool { command is :receive(_, _) }

fn changed_keys(answer: Answer) -> List<Text> {
  // Otherwise a validator could go on waiting while a trip is ready.
  claim if answer is :received(_, has_ready_trip) and has_ready_trip { result.has(ready_key) }

  if answer is :received(_, true) { [ready_key] } else { [] }
}

// Having no key makes a query wait until all the commands before it are saved.
fn key_read_by(_query: Query) -> Text? { none }

// Loads what's saved in the folder, and keeps the engine going for as long as `serve` runs.
pub fn run(folder: Path, serve: concurrent fn() fails error.Error) {
  state_machine.run(
    Engine,
    folder,
    Gate.new,
    state_machine.Config<Command> { may_grow: may_grow },
    execute: execute,
    look_up: look_up,
    serve: () => trim_and_serve(serve),
    precheck: precheck,
    keys: state_machine.Keys<Query, Answer> { changed_by: changed_keys, read_by: key_read_by },
  )
}

// Frees the room that loading left unused, if memory is short. Only a command can change the state,
// so that goes in the log like any other.
fn trim_and_serve(serve: concurrent fn() fails error.Error) {
  free_bytes = memory.room_to_trim() else return serve()
  _ = submit(:trim(free_bytes)) catch e { Log.line("the tables' unused memory wasn't freed: {e}") }

  serve() catch e {
    // No other build would open a log that was left with a command in it.
    _ = state_machine.snapshot_now(Engine)
    fail e
  }
}

// ## What connections call

// Returns none if the message would start a trip, and its vessel has reached the quota. Call it
// inside `memory.with_room`, which the other calls below do for themselves.
pub fn receive(id: TripId, message: Message) -> Receipt? {
  claim before submit(command) { command == Command.receive(id, message) }
  claim if succeeds and result is some(receipt) {
    any submit(_) returned :received(answered, _) { answered == receipt }
  }

  answer = submit(:receive(id, message)) catch Refusal(_) { return none }
  :received(receipt, _) = answer else wrong_answer()
  receipt
}

// Returns none if no trip is ready.
pub fn release_next(validator: Name) -> Frozen<Report>? {
  claim before submit(command) { command == Command.release_next(validator) }

  answer = memory.with_room(() => submit(:release_next(validator))) catch Refusal(_) { return none }

  :released(trip) = answer else wrong_answer()
  trip
}

// Waits for a message that leaves a trip ready. Returns false if this task is canceled first.
pub fn wait_for_ready_trip() -> Bool { state_machine.on_change(ready_key).wait() is :woke }

pub fn report(id: TripId, validator: Name) -> Frozen<Report?> {
  claim before ask(query) { query == Query.report(id, validator) }

  :report(found) = ask(:report(id, validator)) else wrong_answer()
  found
}

pub fn held_page(after: TripId?) -> Frozen<List<Status>> { page(:held(after)) }

pub fn vessel_page(vessel: Name, after: Name?) -> Frozen<List<Status>> {
  claim before ask(query) { query == Query.held_by(vessel, after) }

  page(:held_by(vessel, after))
}

pub fn released_page(validator: Name, skipped: Size) -> Frozen<List<Status>> {
  claim before ask(query) { query == Query.released(validator, skipped) }

  page(:released(validator, skipped))
}

fn page(query: Query) -> Frozen<List<Status>> {
  :statuses(found) = ask(query) else wrong_answer()
  found
}

fn submit(take command: Command) -> Answer { state_machine.execute(Engine, command) }

fn ask(take query: Query) -> Finding {
  memory.with_room(() => state_machine.look_up(Engine, query))
}

fn wrong_answer() -> never { panic("each kind of call has its own kind of answer") }
