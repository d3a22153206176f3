// Serves a validator's desk that has signed in.
import server/listener
import ./engine
import ./replies
import ./requests { max_line_size }

pub fn serve(edit connection: listener.Connection) {
  // Checking a trip takes a while. TCP keepalive drops a dead desk.
  connection.idle_timeout = forever
  loop {
    connection.mark_idle()
    line = connection.read_line(max_line_size)
    connection.send(answer(line) catch e { replies.failure(e) })
    connection.flush()  // The next request may wait.
  }
}

fn answer(line: [u8]) -> Text {
  request = requests.parse_desk_request(line) else return replies.bad_request
  match request {
    :held(after) => replies.statuses(engine.held_page(after))
    :show(id) => replies.report(engine.report(id) else return replies.unknown_trip)
  }
}
