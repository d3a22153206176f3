// With memory full, sets crowds on the built server that read slowly, hang up, send or wait. Each
// client gets its whole reply or `ERR later`, and the server is as it was afterward.
import net
import random
import settings
import tasks
import server/listener
import ./helpers/clients {
  expect_line, expect_reply, fill_memory, read_line, read_reply, replies_to, store, try_request,
  try_with_client, with_client,
}
import ./helpers/servers { start_server, stop_server }
import ./helpers/trips { catches, gaps, mismatches, send_gappy_trip, send_mismatched_trip }

const crowd_size = 300

// ## The longest reply of each kind

const requests: List<Text> = [
  "HELD",                    // the most trips, with the longest names
  "HELD aurora f",           // the most gaps
  "SHOW aurora mismatched",  // the most mismatches
  "SHOW aurora long",        // the most hauls, and the longest declarations
]

fn send_trips(edit vessel: listener.Connection) {
  store(edit vessel, List.filled_by(1000, i => "FRAGMENT long {i + 1} 1/1"))
  store(edit vessel, ["DECLARE long 1{catches(0, 200, 1)}"])
  store(edit vessel, ["CORRECT long 1/1 DECLARATION 1000{catches(0, 200, 0)}"])
  for number in 0..100 {
    name = number.zero_pad(64)
    store(edit vessel, ["FRAGMENT {name} 1 1/1", "DECLARE {name} 1{catches(0, 10, 5)}"])
  }

  store(edit vessel, List.filled_by(998, i => "FRAGMENT gappy {i + 1} 1/20"))
  send_gappy_trip(edit vessel, "gappy2")
  send_mismatched_trip(edit vessel, "mismatched")
}

data Exchange { request: Text, reply: List<Text> }

// ## What a client may do

table Manner    | client: Str {
  prompt        | "ann"
  slow          | "ann"
  hangs_up      | "ann"
  behind_a_wait | "ann"
  reminded      | "aurora"
  sending       | "borealis"
}

fn expect_replies(edit desk: listener.Connection, exchange: Exchange, count: Int) {
  for _ in 0..count {
    if read_reply(edit desk) is some(reply) and reply != exchange.reply {
      panic("a reply is wrong")
    }
  }
}

fn act(edit client: listener.Connection, manner: Manner, exchange: Exchange) {
  _ = tasks.sleep(50ms)  // so that the whole crowd is there at once
  match manner {
    :prompt => {
      client.send("{exchange.request}\n")
      expect_replies(edit client, exchange, 1)
    }
    :slow => {
      client.send("{exchange.request}\n".repeat(4))
      client.flush()
      _ = tasks.sleep(300ms)
      expect_replies(edit client, exchange, 4)
    }
    :hangs_up => {
      client.send("{exchange.request}\n".repeat(4))
      client.flush()
    }
    :behind_a_wait => {
      client.send("NEXT 1\n" + "{"MINE 1".pad_end(4000)}\n".repeat(25))
      expect_replies(edit client, Exchange { request: "", reply: [] }, 26)
    }
    :reminded => {
      for _ in 0..101 { _ = read_line(edit client) }
      expect_line(edit client, "RESEND gappy2 {gaps()}")
      expect_line(edit client, "CHECK mismatched mismatch{mismatches()}")
    }
    :sending => {
      lines = List.filled(10, "DECLARE more 1{catches(0, 200, 99_999_999)}")
      for reply in replies_to(edit client, lines) {
        if reply is not "OK stored" | "OK repeated" | "ERR later" { panic("a line got {reply}") }
      }
    }
  }
}

fn check_crowd(port: net.Port, exchanges: [Exchange], crowd: [(Manner, Int)]) {
  _ = tasks.map(crowd, ((manner, index)) => {
    try_with_client(port, manner.client, client => act(edit client, manner, exchanges[index]))
  })

  // Those who hung up may keep their places until the server has tried to answer them.
  for _ in 0..100 {
    if try_request(port, "bo", "MINE") is not none { break }
    _ = tasks.sleep(100ms)
  }

  for each in exchanges { expect_reply(port, "ann", each.request, each.reply) }
}

fn main() {
  port = settings.port("PORT") else panic("PORT isn't set")
  server = start_server(port, "32M")
  with_client(port, "aurora", send_trips)
  _ = try_request(port, "ann", "NEXT")
  exchanges = requests.map(request => Exchange {
    request,
    reply: try_request(port, "ann", request) else panic("memory isn't full yet"),
  })

  fill_memory(port, trip => ["DECLARE {trip} 1{catches(0, 50, 5)}", "WITHDRAW {trip}"])
  for manner in Manner.all {
    for index in 0..if manner is :prompt | :slow | :hangs_up { exchanges.size } else { 1 } {
      Log.line("a crowd that's {manner.name}, with request {index}")
      check_crowd(port, exchanges, List.filled(crowd_size, (manner, index)))
    }
  }

  for seed in 0..3 {
    Log.line("a mixed crowd, with seed {seed}")
    var rng = random.new(seed)
    crowd = List.filled_by(
      crowd_size,
      _ => (Manner.all[rng.below(Manner.all.size)], rng.below(exchanges.size)),
    )
    check_crowd(port, exchanges, crowd)
  }

  stop_server(server)
}
