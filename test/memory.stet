// Checks that each kind of reply can still be read at its longest, once memory is full. A
// simulation has no memory limit, so this runs the built server.
import settings
import tasks
import server/listener
import ./clients {
  catches, expect_corrected_trip, expect_largest_trip, expect_line, read_line, send_corrected_trip,
  send_largest_trip, start_server, stop_server, store, with_client,
}

const desk_count = 20
const gappy_trip_count = 10
const mismatched_haul_count = 878

// ## The trips that make the longest replies

// It's ready, and has as many of the longest conflicts as a trip keeps.
fn send_disputed_trip(edit vessel: listener.Connection) {
  store(edit vessel, ["FRAGMENT disputed 1 1/1", "DECLARE disputed 1"])
  for last_haul in 1..=100 {
    vessel.send("DECLARE disputed {last_haul}{catches(0, 200, 99_999_999)}\n")
    expect_line(edit vessel, "ERR conflict")
  }
}

// Each has 1,000 hauls that lack all but one of their parts.
fn send_gappy_trips(edit vessel: listener.Connection) {
  for trip in 0..gappy_trip_count {
    store(edit vessel, List.filled_by(1000, i => "FRAGMENT gappy{trip} {i + 1} 1/20"))
  }
}

// It has caught 17,560 species, which is nearly every code there is, and has landed none.
fn send_mismatched_trip(edit vessel: listener.Connection) {
  lines = List.filled_by(mismatched_haul_count, index => {
    caught = List.filled_by(20, i => " {species(index * 20 + i)}=99999999").join("")
    "FRAGMENT mismatched {index + 1} 1/1{caught}"
  })

  store(edit vessel, lines + ["DECLARE mismatched {mismatched_haul_count}"])
}

fn species(number: Int) -> Text {
  [number / 676, number / 26 % 26, number % 26].map(letter => "{Char(u8('A' + letter))}").join("")
}

// Sends trips that are ready, since those have no quota, until a line is refused.
fn fill_memory(edit vessel: listener.Connection) {
  for trip in 0..100_000 {
    for line in ["FRAGMENT spare{trip} 1 1/1", "DECLARE spare{trip} 1{catches(0, 200, 0)}"] {
      vessel.send("{line}\n")
      reply = read_line(edit vessel)
      if reply == "ERR later" { return }
      if reply != "OK stored" { panic("a line got {reply}") }
    }
  }

  panic("the server never refused a line")
}

// ## Reading them

fn expect_disputed_trip(edit desk: listener.Connection, request: Str) {
  desk.send("{request}\n")
  for line in ["OK 103", "aurora disputed released ann conflicts 100", "haul 1", "landed"] {
    expect_line(edit desk, line)
  }

  for last_haul in 1..=100 {
    expect_line(edit desk, "conflict declaration {last_haul}{catches(0, 200, 99_999_999)}")
  }
}

fn gaps() -> Text {
  parts = List.filled_by(19, i => "{i + 2}").join(",")
  List.filled_by(1000, i => "{i + 1}:{parts} ").join("") + "declaration"
}

fn mismatches() -> Text {
  List.filled_by(mismatched_haul_count * 20, i => " {species(i)}=99999999/0").join("")
}

fn expect_held_trips(edit desk: listener.Connection) {
  var lines = List<Text>()
  while lines.size < gappy_trip_count {
    desk.send(if lines.is_empty() { "HELD\n" } else { "HELD aurora gappy{lines.size - 1}\n" })
    count = read_line(edit desk).trim_prefix("OK ").to_int() else panic("HELD was refused")
    if count == 0 { panic("HELD left out a trip") }
    for _ in 0..count { lines.push(read_line(edit desk)) }
  }

  for trip in 0..gappy_trip_count {
    if lines[trip] != "aurora gappy{trip} held missing {gaps()}" { panic("gappy{trip} is wrong") }
  }
}

fn main() {
  port = settings.port("PORT") else panic("PORT isn't set")
  server = start_server(port, memory_limit: "64M")
  with_client(port, "VESSEL", "aurora", vessel => {
    send_largest_trip(edit vessel)
    send_disputed_trip(edit vessel)
    send_corrected_trip(edit vessel, 100)
    send_gappy_trips(edit vessel)
    send_mismatched_trip(edit vessel)
    fill_memory(edit vessel)
  })

  with_client(port, "VESSEL", "aurora", vessel => {
    for trip in 0..gappy_trip_count { expect_line(edit vessel, "RESEND gappy{trip} {gaps()}") }
    expect_line(edit vessel, "CHECK mismatched mismatch{mismatches()}")
  })

  with_client(port, "VALIDATOR", "ann", desk => {
    expect_held_trips(edit desk)
    expect_largest_trip(edit desk, "NEXT")
    expect_disputed_trip(edit desk, "NEXT")
    expect_corrected_trip(edit desk, "NEXT", 100)
  })

  _ = tasks.map_index(desk_count, _ => with_client(port, "VALIDATOR", "ann", desk => {
    expect_disputed_trip(edit desk, "SHOW aurora disputed")
    expect_corrected_trip(edit desk, "SHOW aurora mended", 100)
    expect_largest_trip(edit desk, "SHOW aurora large")
  }))

  stop_server(server)
}
