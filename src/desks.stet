// Serves a validator's desk that has signed in.
import server/listener
import ./engine
import ./records { Name }
import ./replies
import ./requests { max_line_size }

pub fn serve(edit connection: listener.Connection, validator: Name) {
  // Checking a trip takes a while. TCP keepalive drops a dead desk.
  connection.idle_timeout = forever
  loop {
    connection.mark_idle()
    line = connection.read_line(max_line_size)
    connection.send(answer(validator, line) catch e { replies.failure(e) })
    connection.flush()  // The next request may wait.
  }
}

fn answer(validator: Name, line: [u8]) -> Text {
  request = requests.parse_desk_request(line) else return replies.bad_request
  match request {
    :next => replies.report(engine.release_next(validator) else return replies.none_ready)
    :held(after) => replies.statuses(engine.held_page(after))
    :show(id) => replies.report(engine.report(id, validator) else return replies.unknown_trip)
  }
}
