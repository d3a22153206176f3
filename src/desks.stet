// Serves a validator's desk that has signed in.
import error
import server/listener
import ./engine
import ./records { Name }
import ./replies
import ./requests { max_line_size }
import ./waiting

pub fn serve(edit connection: listener.Connection, validator: Name) {
  // A validator only acts in their own name, and adds to no trip.
  claim before engine.release_next(name) { name == validator }
  claim before engine.report(_, name) { name == validator }
  claim before engine.released_page(name, _) { name == validator }
  claim never uses engine.Engine except [
    engine.release_next,
    engine.report,
    engine.released_page,
    engine.held_page,
  ]

  loop {
    connection.mark_idle()
    line = connection.read_line(max_line_size)
    reply = answer(edit connection, validator, line) catch error.Error(e) { replies.failure(e) }
    connection.send(reply)
    connection.flush()  // The next request may wait.
  }
}

fn answer(edit connection: listener.Connection, validator: Name, line: [u8]) -> Text {
  request = requests.parse_desk_request(line) else return replies.bad_request
  match request {
    :next(timeout) => {
      released = waiting.next_trip(edit connection, validator, timeout)
      replies.report(released else return replies.none_ready)
    }
    :held(after) => replies.statuses(engine.held_page(after))
    :mine(skipped) => replies.statuses(engine.released_page(validator, skipped))
    :show(id) => replies.report(engine.report(id, validator) else return replies.unknown_trip)
  }
}
