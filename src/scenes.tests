// Helpers for the tests that run the real main on a simulated network, disk and clock.
import server/scenarios { close, power_loss, send_sigterm, start, write_bytes, write_bytes_until }
import ./main

pub const vessel_tokens = "aurora:aurora-0123456789abcdef,borealis:borealis-0123456789abcdef"

pub const validator_tokens =
  "ann:ann-0123456789abcdef,bo:bo-0123456789abcdef,cy:cy-0123456789abcdef"

// Starts the server, and signs in the vessel aurora and the validator ann.
pub fn with_server(scenario: fn()) {
  scenarios.run(
    main.main,
    settings: [
      "--listen",
      "127.0.0.1:8090",
      "VESSELS={vessel_tokens}",
      "VALIDATORS={validator_tokens}",
    ],
    () => {
      sign_in("aurora")
      sign_in("ann")
      scenario()
    },
  )
}

// Sends a line on the named connection, which stays open. Returns the reply, which is empty if
// there wasn't one.
pub fn send(connection: Str, line: Str) -> Text {
  write_bytes(connection, "{line}\n", 2s).bytes().utf8_lossy().trim_end()
}

fn sign_in_line(name: Str) -> Text {
  role = if name is "aurora" | "borealis" { "VESSEL" } else { "VALIDATOR" }
  "{role} {name}-0123456789abcdef"
}

// Signs in on a new connection, which has the same name as the vessel or validator that's on it.
pub fn sign_in(name: Str) {
  expect send(name, sign_in_line(name)).lines().first() == "OK {name}"
}

// Signs in on an extra connection, which mustn't be sent any reminders.
pub fn sign_in_on(connection: Str, name: Str) {
  expect send(connection, sign_in_line(name)) == "OK {name}"
}

pub fn reconnect(name: Str) {
  close(name)
  sign_in(name)
}

// Has aurora sign in again, and returns the lines that it's sent about its trips.
pub fn told_at_sign_in() -> Text {
  close("aurora")
  send("aurora", sign_in_line("aurora")).trim_prefix("OK aurora").trim()
}

// Runs the test both ways. After a power failure the server loads its log, and after a clean stop
// it loads a snapshot.
pub fn restart_either_way() {
  if each(true, false) { power_loss() } else { send_sigterm() }
  start([])
  for name in ["aurora", "ann"] { reconnect(name) }
}

// Has aurora send lines that are all new to the server.
pub fn store(lines: [Str]) {
  for line in lines { expect send("aurora", line) == "OK stored" }
}

// Has the vessel send many new lines together, which is much quicker than one at a time.
pub fn store_at_once(vessel: Str, lines: [Text]) {
  sent = lines.map(line => "{line}\n").join("")
  expected = "OK stored\n".repeat(lines.size)
  replies = write_bytes_until(vessel, sent, 60s, sofar => sofar.bytes().size >= expected.size)
  expect replies.bytes() == expected
}

// Has aurora send the whole of a trip with one haul.
pub fn store_trip(trip: Str) {
  store(["FRAGMENT {trip} 1 1/1 COD=5", "DECLARE {trip} 1 COD=5"])
}

// The reply that releases such a trip.
pub fn release_of(trip: Str, validator: Str) -> Text {
  "OK 3\naurora {trip} released {validator}\nhaul 1 COD=5\nlanded COD=5"
}

// Returns what ann is shown of aurora's t1, after its name.
pub fn shown() -> Text {
  send("ann", "SHOW aurora t1").trim_prefix("OK 1\naurora t1 ")
}

// Returns what arrives on the named connection, without sending anything.
pub fn receive(connection: Str, timeout: Duration = 2s) -> Text {
  write_bytes(connection, "", timeout).bytes().utf8_lossy().trim_end()
}
