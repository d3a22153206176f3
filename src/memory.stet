// Keeps the server away from its memory limit. From about 90% of it the runtime stops connections'
// tasks with no reply, and the server may never recover.
import error
import runtime
import server/slots

// New records are refused from 70%, but the last of them and the releases can add some more.
const max_loaded_percent = 82
const max_busy_percent = 86

// Under a small limit the program's code counts too, and most of it isn't loaded until it's used.
const min_room_to_serve = 2 << 20

// What one request may need from the engine, as for a page of 2,000 gaps or a log of 1,000 hauls.
const max_reply_size = 128 << 10
const max_wait_for_room = 5s

// Returns the bytes that are free under that percentage of the limit. It's negative past it.
pub fn room_under(percent: Int) -> Int {
  limit = runtime.read(:memory_limit) else return Size.largest()
  limit / 100 * percent - (runtime.read(:memory) else panic("memory that's limited is measured"))
}

pub fn is_short() -> Bool { room_under(50) < 0 }

// Whether the trips that have been loaded leave enough for connections and their replies.
pub fn has_room_to_serve() -> Bool {
  room_under(max_loaded_percent) >= 0 and room_under(max_busy_percent) >= min_room_to_serve
}

// Runs only as many requests at once as there's memory for, and fails with no effect if none comes
// free. Send the reply afterward, so that a client that reads slowly only holds what its reply
// takes.
pub fn with_room_for_reply<R, E>(request: fn() -> R fails E | error.Error) -> R {
  slots.run_when_free(
    "replies",
    () => max(room_under(max_busy_percent) / max_reply_size, 0),
    max_wait_for_room,
    request,
  ) else fail error.new(503, "There's no memory for the reply.")
}
