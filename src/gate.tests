import runtime
import ./requests

// Between them, these take a trip that's ready through every stage and back.
table Line     | text: Str {
  same_haul    | "CORRECT t 1/1 HAUL 1 COD=5"
  other_haul   | "CORRECT t 2/3 HAUL 1 COD=6"
  other_landed | "CORRECT t 3/3 DECLARATION 1 COD=6"
  surplus_haul | "FRAGMENT t 2 1/1"
  strike       | "CORRECT t 4/4 STRIKE 2"
  conflict     | "DECLARE t 9"
  withdrawal   | "WITHDRAW t"
}

type Lines = List<Line> where it.size <= 8

fn steps_so_far() -> Int {
  runtime.read(:test_steps) else panic("a test counts its steps")
}

// Half of the trips get the lines, and the others stay in the queue, unless they're released.
fn steps_to_load(trip_count: Int, lines: [Line], is_released: Bool) -> Int {
  var saved = Gate.new()
  for number in 0..trip_count {
    id = TripId { vessel: "aurora", trip: Name.of("t{number}") else panic("the name is good") }
    later = if number % 2 == 0 { lines.map(line => line.text) } else { [] }
    for text in ["FRAGMENT t 1 1/1 COD=5", "DECLARE t 1 COD=5"] + later {
      _ = saved.receive(id, requests.parse_transmission(text)?.message else panic("it's good"))
    }

    if is_released and number % 4 == 0 { _ = saved.release_next("ann") }
  }

  var rows = List<Row>()
  saved.each_row(row => rows.push(row))

  at_start = steps_so_far()
  var loaded = Gate.new()
  for row in rows { loaded.restore(row) }
  steps_so_far() - at_start
}

test "a snapshot of four times the trips takes about four times the work to load" (
  lines: Lines,
  is_released: Bool,
) {
  expect steps_to_load(200, lines, is_released) < 5 * steps_to_load(50, lines, is_released)
}
