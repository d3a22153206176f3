// Keeps the server away from its memory limit. From about 90% of it the runtime stops connections'
// tasks with no reply, and the server may never recover.
import runtime

// New records are refused from 70%, but the last of them and the releases can add some more.
const max_loaded_percent = 82
const max_busy_percent = 86

// Under a small limit the program's code counts too, and most of it isn't loaded until it's used.
const min_room_to_serve = 2 << 20

// Returns the bytes that are free under that percentage of the limit. It's negative past it.
pub fn room_under(percent: Int) -> Int {
  limit = runtime.read(:memory_limit) else return Size.largest()
  limit / 100 * percent - (runtime.read(:memory) else panic("memory that's limited is measured"))
}

pub fn is_short() -> Bool { room_under(50) < 0 }

// Whether the trips that have been loaded leave enough for connections and their replies.
pub fn has_room_to_serve() -> Bool {
  room_under(max_loaded_percent) >= 0 and room_under(max_busy_percent) >= min_room_to_serve
}
