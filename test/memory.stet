// Checks that validators can go on working once memory is full. A simulation has no memory limit,
// so this runs the built server.
import settings
import server/listener
import ./clients {
  catches, expect_largest_trip, read_line, send_largest_trip, start_server, stop_server, store,
  with_client,
}

// Sends trips that are ready, since those have no quota, until a line is refused.
fn fill_memory(edit vessel: listener.Connection) {
  for trip in 0..100_000 {
    for line in ["FRAGMENT fill{trip} 1 1/1", "DECLARE fill{trip} 1{catches(0, 200, 0)}"] {
      vessel.send("{line}\n")
      reply = read_line(edit vessel)
      if reply == "ERR later" { return }
      if reply != "OK stored" { panic("a line got {reply}") }
    }
  }

  panic("the server never refused a line")
}

fn main() {
  port = settings.port("PORT") else panic("PORT isn't set")
  server = start_server(port, memory_limit: "64M")
  with_client(port, "VESSEL", "aurora", vessel => {
    send_largest_trip(edit vessel)
    fill_memory(edit vessel)
  })

  with_client(port, "VALIDATOR", "ann", desk => {
    expect_largest_trip(edit desk, "NEXT")
    expect_largest_trip(edit desk, "SHOW aurora large")
  })

  stop_server(server)
}
