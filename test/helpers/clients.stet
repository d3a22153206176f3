// Talks to the built server, as its vessels and validators.
import net
import tasks
import server/listener

const max_reply_line_size = 1 << 20
const link_count = 16

// ## Connecting

// Sends the sign-in of that vessel or validator, and leaves its reply for `talk` to read.
pub fn connect<R, E>(
  port: net.Port,
  name: Str,
  talk: fn(edit listener.Connection) -> R fails E,
) -> R {
  socket = net.connect("127.0.0.1", port)
  var client = listener.wrap_outgoing(socket.id(), 120s)
  role = if name is "aurora" | "borealis" { "VESSEL" } else { "VALIDATOR" }
  client.send("{role} {name}-0123456789abcdef\n")
  talk(edit client)
}

// Returns false, without calling `talk`, if the sign-in gets `ERR later`.
pub fn try_with_client<E>(
  port: net.Port,
  name: Str,
  talk: fn(edit listener.Connection) fails E,
) -> Bool {
  connect(port, name, client => {
    reply = read_line(edit client)
    if reply == "ERR later" { return false }
    if reply != "OK {name}" { panic("a sign-in got {reply}") }

    talk(edit client)
    true
  })
}

pub fn with_client<E>(port: net.Port, name: Str, talk: fn(edit listener.Connection) fails E) {
  if not try_with_client(port, name, talk) { panic("a sign-in got ERR later") }
}

pub fn read_line(edit client: listener.Connection) -> Text {
  client.read_line(max_reply_line_size).utf8_lossy()
}

pub fn expect_line(edit client: listener.Connection, wanted: Str) {
  line = read_line(edit client)
  if line != wanted {
    panic("wanted {wanted.first_bytes(80)}, but got {line.first_bytes(80)}")
  }
}

// ## Validators

pub fn expect_reply(port: net.Port, validator: Str, request: Str, lines: [Text]) {
  with_client(port, validator, desk => {
    desk.send("{request}\n")
    expect_line(edit desk, "OK {lines.size}")
    for line in lines { expect_line(edit desk, line) }
  })
}

// Signs in and sends the request. Returns none if either got `ERR later`.
pub fn try_request(port: net.Port, validator: Str, request: Str) -> List<Text>? {
  var reply: List<Text>? = none
  _ = try_with_client(port, validator, desk => {
    desk.send("{request}\n")
    reply = read_reply(edit desk)
  })

  reply
}

// Returns the lines after `OK n`, or none for `ERR later`.
pub fn read_reply(edit desk: listener.Connection) -> List<Text>? {
  reply = read_line(edit desk)
  if reply == "ERR later" { return none }

  count = reply.strip_prefix("OK ")?.to_int() else panic("a request got {reply}")
  List.filled_by(count, _ => read_line(edit desk))
}

// ## Vessels

pub fn store(edit vessel: listener.Connection, lines: [Text]) {
  for line in lines { vessel.send("{line}\n") }
  for _ in lines { expect_line(edit vessel, "OK stored") }
}

// Has aurora send the trips t1 to t`count`. The first two go first, and the rest share several
// connections, so that they can share the disk's syncs.
pub fn store_trips(port: net.Port, count: Int, lines_of: concurrent fn(Str) -> List<Text>) {
  with_client(port, "aurora", vessel => store(edit vessel, lines_of("t1") + lines_of("t2")))

  tasks.each_index(link_count, link => with_client(port, "aurora", vessel => {
    for number in 3 + link..=count by link_count {
      for reply in replies_to(edit vessel, lines_of("t{number}")) {
        if reply != "OK stored" { panic("a line of t{number} got {reply}") }
      }
    }
  }))
}

// Has borealis send trips until its lines are refused.
pub fn fill_memory(port: net.Port, lines_of: concurrent fn(Str) -> List<Text>) {
  tasks.each_index(link_count, link => with_client(port, "borealis", vessel => {
    for number in link..1_000_000 by link_count {
      replies = replies_to(edit vessel, lines_of("t{number}"))
      for reply in replies {
        if reply is not "OK stored" | "OK repeated" | "ERR conflict" | "ERR later" {
          panic("a line got {reply}")
        }
      }

      if replies.has("ERR later") { return }
    }

    panic("the server never refused a line")
  }))
}

// Sends the lines, and returns their replies without any reminders that came first.
pub fn replies_to(edit vessel: listener.Connection, lines: [Text]) -> List<Text> {
  vessel.send(lines.map(line => "{line}\n").join(""))
  var replies = List<Text>()
  while replies.size < lines.size {
    line = read_line(edit vessel)
    if not line.starts_with("RESEND ") and not line.starts_with("CHECK ") { replies.push(line) }
  }

  replies
}

pub fn expect_room_for(port: net.Port, trip: Str) {
  with_client(port, "borealis", vessel => {
    replies = replies_to(edit vessel, ["DECLARE {trip} 1"])
    if replies != ["OK stored"] { panic("a new trip got {replies}") }
  })
}
