// The line of validators who are waiting for a trip.
//
// The engine owns the trips, and the line can't ask it anything without waiting. So the line only
// knows whether a trip may be ready. If so, the first in line asks the engine, which decides.
import error
import server/listener
import server/waiters
import ./engine
import ./memory
import ./records { Name }
import ./status { Report }

const queue_name = "trips"

pub shared port WaitingLine = Line { alert, alert_count, note_none_ready, may_have_trip, answer }

// A trip may be ready if there's been an alert since the engine was last found to have none. These
// are counts, and not a flag, so that an alert isn't lost while that answer is on its way.
pub type Line {
  validators: waiters.Waiters = waiters.Waiters.new(),
  alerts: Int = 1,  // The first is for the trips that were loaded from the disk.
  alerts_answered: Int = 0,
}

pub fn new() -> Line { Line {} }

fn Line.alert(edit self) {
  @alerts += 1
  @validators.wake(queue_name, 1)
}

fn Line.alert_count(self) -> Int { @alerts }

fn Line.note_none_ready(edit self, alerts_when_asked: Int) {
  @alerts_answered = max(@alerts_answered, alerts_when_asked)
}

fn Line.may_have_trip(self) -> Bool { @alerts > @alerts_answered }

// Lets one validator ask at a time, even if several trips are ready, so that nobody is overtaken.
fn Line.answer(edit self, query: waiters.Query, must_join: Bool) -> waiters.Reply {
  turns: Size = if @may_have_trip() and not must_join { 1 } else { 0 }
  @validators.answer(query, _ => turns)
}

// Runs in the background, because a vessel's own task may end before it could alert the line.
pub fn watch_for_ready_trips() {
  while engine.wait_for_ready_trip() { WaitingLine.alert() }
}

// A newcomer who's given a turn at once would ask the engine from outside the line, and lose their
// place to anyone who came while that waits for the disk. So their first query gets no turn.
shared port Arrival = Newcomer { take_must_join }
type Newcomer { must_join: Bool }

fn Newcomer.take_must_join(edit self) -> Bool { replace(edit @must_join, false) }

type Attempt = released(Frozen<Report>) | failed(error.Error)

// Returns none if the wait ends with no trip ready. It fails if one may be, as when the time is up
// while those ahead are still being served.
pub fn next_trip(
  edit connection: listener.Connection,
  validator: Name,
  timeout: Duration,
) -> Frozen<Report>? {
  attempt = with Arrival = Newcomer { must_join: timeout > 0s } {
    waiters.wait_in_queue(
      edit connection,
      [queue_name],
      timeout,
      memory.wait_options(),
      query => WaitingLine.answer(query, Arrival.take_must_join()),
      _ => take_turn(validator),
    )
  }

  match take attempt {
    some(:released(report)) => report
    some(:failed(cause)) => fail cause
    none if WaitingLine.may_have_trip() => fail error.new(503, "The wait ended before its turn.")
    none => none
  }
}

fn take_turn(validator: Name) -> Attempt? {
  alerts_when_asked = WaitingLine.alert_count()
  released = engine.release_next(validator) catch e { return :failed(e) }
  if released is none { WaitingLine.note_none_ready(alerts_when_asked) }
  :released(try released)
}
