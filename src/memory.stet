// Keeps the server away from its memory limit. Near it, the runtime stops connections' tasks with
// no reply, and the server may never recover.
//
// These percentages of the limit aren't ours to choose, and a new toolchain may move them. Those
// with names are the runtime's own, from `serving.Split`.
//
//     50    `half`: a table that's full grows by an eighth, where until then it doubled.
//     70    The state machine refuses new records and withdrawals (see `engine.may_grow`).
//     84.4  `shut`: shared data that has grown refuses the calls that made it grow.
//     87.5  `calls`: a connection's task is stopped if it would grow past 64 KB.
//     90.6  `cut`: shared data refuses any more edits.
import error
import net
import runtime
import server/slots
import server/waiters
import ./requests { max_line_size }

// This one is the runtime's `half`. Below it, the room that tables and waits set aside is harmless.
const short_percent = 50

// These are ours, and each has to stay under one of the runtime's. The first is well over 70, since
// the last records and the releases add some more.
const max_lasting_percent = 82  // under `shut`
const max_busy_percent = 86     // under `calls`, with room for the connections that may still come
const max_total_percent = 90    // under `cut`

// Under a small limit, up to this much of the program's code counts too, once it's been used.
const max_code_size = 2 << 20

// ## Measuring

// Returns the bytes that are free under that percentage of the limit. It's negative past it.
fn room_under(percent: Int, used: net.Metric = :memory) -> Int {
  limit = runtime.read(:memory_limit) else return Size.largest()
  limit / 100 * percent - (runtime.read(used) else panic("memory that's limited is measured"))
}

// The same, but only counts what outlasts a connection. That leaves out the program's code.
fn lasting_room_under(percent: Int) -> Int { room_under(percent, :memory_long_lived) }

fn is_short() -> Bool { room_under(short_percent) < 0 }

// ## Starting

// A snapshot has the trips in another order than they came in, so a table may double as it's loaded
// where it had only grown by an eighth. Returns the bytes that are free for trimming the tables, or
// none if there's no need to, or no room.
pub fn room_to_trim() -> Size? {
  if is_short() { Size.of(room_under(100)) } else { none }
}

// Whether the trips that have been loaded leave enough to answer a request.
pub fn has_room_to_serve() -> Bool {
  lasting_room_under(max_lasting_percent) >= 0
    and lasting_room_under(max_total_percent) >= max_code_size + room_per_request
}

// ## Connections

// Between their requests, this many take about a twentieth of the limit.
const connections_per_megabyte = 4

// The listener shares half of the limit among its connections, though the trips may leave them far
// less. So it's told that each takes this much, which is far more than it does.
pub const share_per_connection = (1 << 20) / 2 / connections_per_megabyte

// A validator's wait reads the requests behind it, so as to notice a hang-up. Its usual 64 KB can
// take three times that, for each connection.
pub fn wait_options() -> waiters.WaitOptions {
  if is_short() {
    waiters.WaitOptions { read_ahead_bytes: max_line_size }
  } else {
    waiters.WaitOptions {}
  }
}

// ## Requests

// What one request may add while it's worked out, as for a page of 2,000 gaps or a log of 1,000
// hauls. Its reply can have megabytes, but shares the trip's data and is sent in pieces.
const room_per_request = 128 << 10
const max_wait_for_room = 5s

// Requests go on one at a time for as long as they can, since those that wait hold memory too.
fn requests_that_fit() -> Int {
  with_ease = room_under(max_busy_percent) / room_per_request
  if with_ease > 0 { return with_ease }

  fits = lasting_room_under(max_lasting_percent) >= 0
    and room_under(max_total_percent) >= room_per_request
  if fits { 1 } else { 0 }
}

// Runs only as many requests at once as there's memory for, and fails with no effect if none comes
// free. Put it around just the part of a request that needs the memory:
// - For a query or a release that's the answer, so the engine takes the room.
// - For a vessel's line it's the parsed message, so `vessels` takes the room before it parses.
//
// Send the reply afterward, so that a slow reader holds only what its own reply takes. Don't nest
// two calls, since there may be room for only one.
pub fn with_room<R, E>(request: fn() -> R fails E | error.Error) -> R {
  slots.run_when_free("replies", () => requests_that_fit(), max_wait_for_room, request)
    else fail error.new(503, "There's no memory for the reply.")
}
