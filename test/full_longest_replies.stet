// With memory full, reads each kind of reply at its longest from the built server. There are only
// a few desks, so none may be told `ERR later`.
import settings
import tasks
import server/listener
import ./helpers/clients { expect_line, fill_memory, read_line, store, with_client }
import ./helpers/servers { start_server, stop_server }
import ./helpers/trips {
  catches, expect_corrected_trip, expect_largest_trip, gaps, mismatches, send_corrected_trip,
  send_gappy_trip, send_largest_trip, send_mismatched_trip,
}

const desk_count = 20
const gappy_trip_count = 10

// ## The trips that make the longest replies

// It's ready, and has as many of the longest conflicts as a trip keeps.
fn send_disputed_trip(edit vessel: listener.Connection) {
  store(edit vessel, ["FRAGMENT disputed 1 1/1", "DECLARE disputed 1"])
  for last_haul in 1..=100 {
    vessel.send("DECLARE disputed {last_haul}{catches(0, 200, 99_999_999)}\n")
    expect_line(edit vessel, "ERR conflict")
  }
}

// ## Reading them

fn expect_disputed_trip(edit desk: listener.Connection, request: Str) {
  desk.send("{request}\n")
  for line in ["OK 103", "aurora disputed released ann conflicts 100", "haul 1", "landed"] {
    expect_line(edit desk, line)
  }

  for last_haul in 1..=100 {
    expect_line(edit desk, "conflict declaration {last_haul}{catches(0, 200, 99_999_999)}")
  }
}

fn expect_held_trips(edit desk: listener.Connection) {
  var lines = List<Text>()
  while lines.size < gappy_trip_count {
    desk.send(if lines.is_empty() { "HELD\n" } else { "HELD aurora gappy{lines.size - 1}\n" })
    count = read_line(edit desk).trim_prefix("OK ").to_int() else panic("HELD was refused")
    if count == 0 { panic("HELD left out a trip") }
    for _ in 0..count { lines.push(read_line(edit desk)) }
  }

  for trip in 0..gappy_trip_count {
    if lines[trip] != "aurora gappy{trip} held missing {gaps()}" { panic("gappy{trip} is wrong") }
  }
}

fn main() {
  port = settings.port("PORT") else panic("PORT isn't set")
  server = start_server(port, memory_limit: "64M")
  with_client(port, "aurora", vessel => {
    send_largest_trip(edit vessel)
    send_disputed_trip(edit vessel)
    send_corrected_trip(edit vessel, 100)
    for trip in 0..gappy_trip_count { send_gappy_trip(edit vessel, "gappy{trip}") }
    send_mismatched_trip(edit vessel, "mismatched")
  })

  // These are ready, since those have no quota.
  fill_memory(port, trip => ["FRAGMENT {trip} 1 1/1", "DECLARE {trip} 1{catches(0, 200, 0)}"])

  with_client(port, "aurora", vessel => {
    for trip in 0..gappy_trip_count { expect_line(edit vessel, "RESEND gappy{trip} {gaps()}") }
    expect_line(edit vessel, "CHECK mismatched mismatch{mismatches()}")
  })

  with_client(port, "ann", desk => {
    expect_held_trips(edit desk)
    expect_largest_trip(edit desk, "NEXT")
    expect_disputed_trip(edit desk, "NEXT")
    expect_corrected_trip(edit desk, "NEXT", 100)
  })

  _ = tasks.map_index(desk_count, _ => with_client(port, "ann", desk => {
    expect_disputed_trip(edit desk, "SHOW aurora disputed")
    expect_corrected_trip(edit desk, "SHOW aurora mended", 100)
    expect_largest_trip(edit desk, "SHOW aurora large")
  }))

  stop_server(server)
}
