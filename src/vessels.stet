// Serves a vessel that has signed in: stores what it sends, and tells it what's missing or wrong.
import tasks
import server/listener
import ./engine
import ./memory
import ./records { Name, TripId }
import ./replies
import ./requests { max_line_size }

const never_woken = tasks.Notify.new()

// Reminds the vessel at once, and then at intervals. It doesn't ask as soon as a gap opens, since a
// fragment that's only late would then cross the link twice.
pub fn serve(edit connection: listener.Connection, vessel: Name, resend_every: Duration) {
  // A vessel only adds to or withdraws its own trips, and only asks the engine about those.
  claim before engine.receive(id, _) { id.vessel == vessel }
  claim before engine.vessel_page(owner, _) { owner == vessel }
  claim never uses engine.Engine except [engine.receive, engine.vessel_page]

  var next_round = Clock.monotonic()
  loop {
    if Clock.monotonic() >= next_round {
      remind_of_held_trips(edit connection, vessel)
      next_round = Clock.monotonic() + resend_every
    }

    connection.mark_idle()
    time_left = next_round - Clock.monotonic()
    if connection.wait_for_input_or(never_woken, time_left, () => false) is not :input { continue }

    line = connection.read_line(max_line_size)

    // The room is taken here, and not in the engine, so that a line that waits for it isn't parsed
    // yet. Its catches take several times the memory of its text.
    reply = memory.with_room(() => answer(vessel, line)) catch e { replies.failure(e) }
    connection.send(reply)
    connection.flush()  // The next request may wait for the disk.
  }
}

fn remind_of_held_trips(edit connection: listener.Connection, vessel: Name) {
  var after: Name? = none
  loop {
    page = engine.vessel_page(vessel, after) catch e {
      return Log.line("{vessel} isn't asked for its gaps until the next round: {e}")
    }

    after = (page.last() else return).id.trip
    replies.send_reminders(edit connection, page)
    connection.flush()
  }
}

fn answer(vessel: Name, line: [u8]) -> Text {
  // The message goes to the trip that the line names.
  claim before engine.receive(id, message) {
    any requests.parse_transmission(_) returned some(parsed) {
      id.trip == parsed.trip and message == parsed.message
    }
  }

  sent = requests.parse_transmission(line) else return replies.bad_request
  id = TripId { vessel, trip: sent.trip }
  receipt = engine.receive(id, sent.message) else return replies.over_quota
  if receipt is :conflicting | :withdrawn(true) {
    Log.line("conflict in trip {sent.trip} of {vessel}: {replies.describe(sent.message)}")
  } else if sent.message is :withdrawal {
    // A repeat is logged too, since the server may have stopped before it logged the first.
    Log.line("withdrawal of trip {sent.trip} of {vessel}")
  }

  replies.receipt(receipt)
}
