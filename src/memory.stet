// Keeps the server away from its memory limit. Near it, the runtime stops connections' tasks with
// no reply, and the server may never recover.
import error
import net
import runtime
import server/slots

// These are percentages of the limit. New records are refused from 70, but the last of them and the
// releases can add some more.
const max_lasting_percent = 82
const max_busy_percent = 86  // This leaves room for the connections that may still come.
const fatal_percent = 90

// Under a small limit, up to this much of the program's code counts too, once it's been used.
const max_code_size = 2 << 20

// What one request may need from the engine, as for a page of 2,000 gaps or a log of 1,000 hauls.
const max_reply_size = 128 << 10
const max_wait_for_room = 5s

// Returns the bytes that are free under that percentage of the limit. It's negative past it.
pub fn room_under(percent: Int, used: net.Metric = :memory) -> Int {
  limit = runtime.read(:memory_limit) else return Size.largest()
  limit / 100 * percent - (runtime.read(used) else panic("memory that's limited is measured"))
}

pub fn is_short() -> Bool { room_under(50) < 0 }

// The same, but only counts what outlasts a connection. That leaves out the program's code.
fn lasting_room_under(percent: Int) -> Int { room_under(percent, :memory_long_lived) }

// Whether the trips that have been loaded leave enough to answer a request.
pub fn has_room_to_serve() -> Bool {
  lasting_room_under(max_lasting_percent) >= 0
    and lasting_room_under(fatal_percent) >= max_code_size + max_reply_size
}

// Requests go on one at a time for as long as they can, since those that wait hold memory too.
fn requests_that_fit() -> Int {
  with_ease = room_under(max_busy_percent) / max_reply_size
  if with_ease > 0 { return with_ease }

  fits =
    lasting_room_under(max_lasting_percent) >= 0 and room_under(fatal_percent) >= max_reply_size
  if fits { 1 } else { 0 }
}

// Runs only as many requests at once as there's memory for, and fails with no effect if none comes
// free. Send the reply afterward, so that a slow reader holds only what its own reply takes.
pub fn with_room_for_reply<R, E>(request: fn() -> R fails E | error.Error) -> R {
  slots.run_when_free("replies", () => requests_that_fit(), max_wait_for_room, request)
    else fail error.new(503, "There's no memory for the reply.")
}
