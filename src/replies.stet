// Writes the lines that the server sends. README.md describes them.
import error
import ./records { Receipt }

pub const bad_request = "ERR bad\n"
pub const denied = "ERR denied\n"
pub const try_later = "ERR later\n"

pub fn failure(cause: error.Error) -> Text {
  if cause.had_no_effect() { try_later } else { "ERR unconfirmed\n" }
}

pub table receipt(outcome: Receipt) -> Str {
  :stored      => "OK stored\n"
  :repeated    => "OK repeated\n"
  :conflicting => "ERR conflict\n"
}
