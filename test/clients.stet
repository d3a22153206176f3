// What the scripts share: starting the built server, talking to it, and the largest trip.
import exec
import io
import net
import tasks
import server/listener

const max_reply_line_size = 1 << 20
const link_count = 16
const start_log: Path = "start.log"

const vessels: Setting = "aurora:aurora-0123456789abcdef,borealis:borealis-0123456789abcdef"
const validators: Setting = "ann:ann-0123456789abcdef,bo:bo-0123456789abcdef"

pub fn start_server(
  port: net.Port,
  memory_limit: Setting? = none,
  folder: Str = "data",
) -> exec.Child {
  server = launch(port, memory_limit, folder, :inherit)
  if not says_listening(server) { panic("the server didn't start") }
  server
}

// Returns none if the server doesn't listen. It then has to say why, and exit with a failure.
pub fn start_if_it_fits(port: net.Port, memory_limit: Setting, folder: Str) -> exec.Child? {
  server = launch(port, memory_limit, folder, :file(start_log, :truncate))
  if says_listening(server) { return server }

  if exec.wait_for_end(server) is not :exited(1) { panic("the server didn't exit with 1") }
  if not io.read(start_log).contains("too little memory") { panic("the server didn't say why") }
  none
}

// Starts a server that has to exit with that code, and never listen.
pub fn expect_failed_start(code: Int, port: net.Port, folder: Str, options: [Text] = []) {
  server = launch(port, none, folder, :inherit, options)
  if says_listening(server) { panic("the server listened") }
  if exec.wait_for_end(server) != :exited(code) { panic("the server didn't exit with {code}") }
}

fn says_listening(server: exec.Child) -> Bool { Exec.stream(server, :output)?.next() is not none }

fn launch(
  port: net.Port,
  memory_limit: Setting?,
  folder: Str,
  take log: exec.Stdio,
  options: [Text] = [],
) -> exec.Child {
  program = Env.get("PROGRAM") else panic("PROGRAM isn't set")
  words: List<Text> = ["--listen", "127.0.0.1:{port}", "--data", folder]
  command = exec.any_program(program, words + options)
  var variables: List<exec.EnvVar> = [
    exec.EnvVar { name: "VESSELS", value: vessels },
    exec.EnvVar { name: "VALIDATORS", value: validators },
  ]
  if memory_limit is some(value) { variables.push(exec.EnvVar { name: "STET_MEMORY", value }) }

  :started(server) = exec.start(command, exec.Start {
    output: :pipe,
    error: log,
    settings: variables,
  }) else panic("the server didn't start")

  server
}

pub fn stop_server(server: exec.Child) {
  if exec.stop(server, :term, 30s) is not :exited(0) { panic("the server didn't stop cleanly") }
}

pub fn with_client<E>(
  port: net.Port,
  role: Str,
  name: Str,
  talk: fn(edit listener.Connection) fails E,
) {
  socket = net.connect("127.0.0.1", port)
  var client = listener.wrap_outgoing(socket.id(), 120s)
  client.send("{role} {name}-0123456789abcdef\n")
  expect_line(edit client, "OK {name}")
  talk(edit client)
}

// Signs in and sends the request. Returns the lines after `OK n`, or none if either got
// `ERR later`.
pub fn try_request(port: net.Port, validator: Str, request: Str) -> List<Text>? {
  socket = net.connect("127.0.0.1", port)
  var desk = listener.wrap_outgoing(socket.id(), 120s)
  if not try_sign_in(edit desk, "VALIDATOR", validator) { return none }

  desk.send("{request}\n")
  read_reply(edit desk)
}

pub fn try_sign_in(edit client: listener.Connection, role: Str, name: Str) -> Bool {
  client.send("{role} {name}-0123456789abcdef\n")
  reply = read_line(edit client)
  if reply != "OK {name}" and reply != "ERR later" { panic("a sign-in got {reply}") }
  reply != "ERR later"
}

pub fn read_reply(edit desk: listener.Connection) -> List<Text>? {
  reply = read_line(edit desk)
  if reply == "ERR later" { return none }

  count = reply.strip_prefix("OK ")?.to_int() else panic("a request got {reply}")
  List.filled_by(count, _ => read_line(edit desk))
}

pub fn read_line(edit client: listener.Connection) -> Text {
  client.read_line(max_reply_line_size).utf8_lossy()
}

pub fn expect_line(edit client: listener.Connection, wanted: Str) {
  line = read_line(edit client)
  if line != wanted {
    panic("wanted {wanted.first_bytes(80)}, but got {line.first_bytes(80)}")
  }
}

pub fn store(edit vessel: listener.Connection, lines: [Text]) {
  for line in lines { vessel.send("{line}\n") }
  for _ in lines { expect_line(edit vessel, "OK stored") }
}

// Has aurora send the trips t1 to t`count`. The first two go first, and the rest share several
// connections, so that they can share the disk's syncs.
pub fn store_trips(port: net.Port, count: Int, lines_of: concurrent fn(Str) -> List<Text>) {
  with_client(port, "VESSEL", "aurora", vessel => {
    store(edit vessel, lines_of("t1") + lines_of("t2"))
  })

  tasks.each_index(link_count, link => with_client(port, "VESSEL", "aurora", vessel => {
    for number in 3 + link..=count by link_count {
      for reply in replies_to(edit vessel, lines_of("t{number}")) {
        if reply != "OK stored" { panic("a line of t{number} got {reply}") }
      }
    }
  }))
}

// Has borealis send trips until its lines are refused.
pub fn fill_memory(port: net.Port, lines_of: concurrent fn(Str) -> List<Text>) {
  tasks.each_index(link_count, link => with_client(port, "VESSEL", "borealis", vessel => {
    for number in link..1_000_000 by link_count {
      replies = replies_to(edit vessel, lines_of("t{number}"))
      for reply in replies {
        if reply is not "OK stored" | "OK repeated" | "ERR conflict" | "ERR later" {
          panic("a line got {reply}")
        }
      }

      if replies.has("ERR later") { return }
    }

    panic("the server never refused a line")
  }))
}

// Sends the lines, and returns their replies without any reminders that came first.
pub fn replies_to(edit vessel: listener.Connection, lines: [Text]) -> List<Text> {
  vessel.send(lines.map(line => "{line}\n").join(""))
  var replies = List<Text>()
  while replies.size < lines.size {
    line = read_line(edit vessel)
    if not line.starts_with("RESEND ") and not line.starts_with("CHECK ") { replies.push(line) }
  }

  replies
}

pub fn expect_room_for(port: net.Port, trip: Str) {
  with_client(port, "VESSEL", "borealis", vessel => {
    replies = replies_to(edit vessel, ["DECLARE {trip} 1"])
    if replies != ["OK stored"] { panic("a new trip got {replies}") }
  })
}

pub fn expect_reply(port: net.Port, validator: Str, request: Str, lines: [Text]) {
  with_client(port, "VALIDATOR", validator, desk => {
    desk.send("{request}\n")
    expect_line(edit desk, "OK {lines.size}")
    for line in lines { expect_line(edit desk, line) }
  })
}

// ## The largest trip
// It has 1,000 hauls of 20 parts, each with 20 of the 200 species that are landed.

pub fn catches(first_species: Int, count: Size, kilograms: Int) -> Text {
  List
    .filled_by(count, i => {
      number = first_species + i
      " A{Char(u8('A' + number / 26))}{Char(u8('A' + number % 26))}={kilograms}"
    })
    .join("")
}

fn catches_of_part(part: Int) -> Text { catches(part % 10 * 20, 20, 49_999) }
fn landing() -> Text { catches(0, 200, 2000 * 49_999) }

pub fn send_largest_trip(edit vessel: listener.Connection, trip: Str = "large") {
  store(edit vessel, ["DECLARE {trip} 1000{landing()}"])
  for haul in [1000] + List.filled_by(999, i => i + 1) {
    store(
      edit vessel,
      List.filled_by(20, i => "FRAGMENT {trip} {haul} {20 - i}/20{catches_of_part(20 - i)}"),
    )
  }
}

pub fn expect_largest_trip(edit desk: listener.Connection, request: Str) {
  desk.send("{request}\n")
  expect_line(edit desk, "OK 1002")
  expect_line(edit desk, "aurora large released ann")
  whole_haul = List.filled_by(20, i => catches_of_part(i + 1)).join("")
  for haul in 1..=1000 { expect_line(edit desk, "haul {haul}{whole_haul}") }
  expect_line(edit desk, "landed{landing()}")
}

// ## The most corrections
// A trip of the largest hauls, whose first 100 are each corrected with all 200 species.

fn corrected_haul() -> Text { catches(0, 200, 2 * 49_999) }

// The corrections go first, so that every fragment is checked against them.
pub fn send_corrected_trip(edit vessel: listener.Connection, haul_count: Int) {
  store(
    edit vessel,
    List.filled_by(100, i => "CORRECT mended {i + 1}/100 HAUL {i + 1}{corrected_haul()}"),
  )
  store(edit vessel, ["DECLARE mended {haul_count}{catches(0, 200, haul_count * 2 * 49_999)}"])
  for haul in reverse 1..=haul_count {
    store(
      edit vessel,
      List.filled_by(20, i => "FRAGMENT mended {haul} {i + 1}/20{catches_of_part(i + 1)}"),
    )
  }
}

pub fn expect_corrected_trip(edit desk: listener.Connection, request: Str, haul_count: Int) {
  desk.send("{request}\n")
  expect_line(edit desk, "OK {haul_count + 2102}")
  expect_line(edit desk, "aurora mended released ann corrections 100")
  corrected = corrected_haul()
  parts = List.filled_by(20, i => catches_of_part(i + 1))
  for haul in 1..=100 { expect_line(edit desk, "haul {haul}{corrected}") }
  for haul in 101..=haul_count { expect_line(edit desk, "haul {haul}{parts.join("")}") }
  expect_line(edit desk, "landed{catches(0, 200, haul_count * 2 * 49_999)}")
  for haul in 1..=100 {
    for index, part in parts {
      expect_line(edit desk, "replaced fragment {haul} {index + 1}/20{part}")
    }
  }

  for haul in 1..=100 {
    expect_line(edit desk, "correction {haul}/100 haul {haul}{corrected}")
  }
}

// ## The longest lines of held trips

const mismatched_haul_count = 878

// It has 1,000 hauls that lack all but one of their parts.
pub fn send_gappy_trip(edit vessel: listener.Connection, trip: Str) {
  store(edit vessel, List.filled_by(1000, i => "FRAGMENT {trip} {i + 1} 1/20"))
}

// It has caught 17,560 species, which is nearly every code there is, and has landed none.
pub fn send_mismatched_trip(edit vessel: listener.Connection, trip: Str) {
  lines = List.filled_by(mismatched_haul_count, index => {
    caught = List.filled_by(20, i => " {species(index * 20 + i)}=99999999").join("")
    "FRAGMENT {trip} {index + 1} 1/1{caught}"
  })

  store(edit vessel, lines + ["DECLARE {trip} {mismatched_haul_count}"])
}

fn species(number: Int) -> Text {
  [number / 676, number / 26 % 26, number % 26].map(letter => "{Char(u8('A' + letter))}").join("")
}

pub fn gaps() -> Text {
  parts = List.filled_by(19, i => "{i + 2}").join(",")
  List.filled_by(1000, i => "{i + 1}:{parts} ").join("") + "declaration"
}

pub fn mismatches() -> Text {
  List.filled_by(mismatched_haul_count * 20, i => " {species(i)}=99999999/0").join("")
}
