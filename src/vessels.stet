// Serves a vessel that has signed in.
import server/listener
import ./engine
import ./records { Name, TripId }
import ./replies
import ./requests { max_line_size }

pub fn serve(edit connection: listener.Connection, vessel: Name) {
  loop {
    connection.mark_idle()
    line = connection.read_line(max_line_size)
    connection.send(answer(vessel, line) catch e { replies.failure(e) })
    connection.flush()  // The next request may wait for the disk.
  }
}

fn answer(vessel: Name, line: [u8]) -> Text {
  sent = requests.parse_transmission(line) else return replies.bad_request
  id = TripId { vessel, trip: sent.trip }
  receipt = engine.receive(id, sent.message) else return replies.over_quota
  if receipt is :conflicting {
    Log.line("conflict in trip {sent.trip} of {vessel}: {replies.describe(sent.message)}")
  }

  replies.receipt(receipt)
}
