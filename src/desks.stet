// Serves a validator's desk that has signed in.
import error
import server/listener
import ./engine
import ./records { Name }
import ./replies
import ./requests { max_line_size }
import ./waiting

pub fn serve(edit connection: listener.Connection, validator: Name) {
  // A validator only acts in their own name, and adds to no trip.
  claim before engine.release_next(name) { name == validator }
  claim before engine.report(_, name) { name == validator }
  claim before engine.released_page(name, _) { name == validator }
  claim never uses engine.Engine except [
    engine.release_next,
    engine.report,
    engine.released_page,
    engine.held_page,
  ]

  loop {
    connection.mark_idle()
    line = connection.read_line(max_line_size)
    answer(edit connection, validator, line) catch error.Error(e) {
      connection.send(replies.failure(e))
    }

    connection.flush()  // The next request may wait.
  }
}

fn answer(edit connection: listener.Connection, validator: Name, line: [u8]) {
  request = requests.parse_desk_request(line) else return connection.send(replies.bad_request)
  match request {
    :next(timeout) => {
      released = waiting.next_trip(edit connection, validator, timeout)
      trip = released else return connection.send(replies.none_ready)
      replies.send_report(edit connection, trip)
    }
    :held(after) => replies.send_page(edit connection, engine.held_page(after))
    :mine(skipped) => replies.send_page(edit connection, engine.released_page(validator, skipped))
    :show(id) => {
      trip = engine.report(id, validator) else return connection.send(replies.unknown_trip)
      replies.send_report(edit connection, trip)
    }
  }
}
