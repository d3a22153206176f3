// How much of the process's memory limit is left.
import runtime

// Returns the bytes that are free under that percentage of the limit. It's negative past it.
pub fn room_under(percent: Int) -> Int {
  limit = runtime.read(:memory_limit) else return Size.largest()
  limit / 100 * percent - (runtime.read(:memory) else panic("memory that's limited is measured"))
}

pub fn is_short() -> Bool { room_under(50) < 0 }
