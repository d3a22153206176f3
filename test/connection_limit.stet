// Checks that the built server takes exactly four connections for each MB of its memory limit.
import net
import settings
import tasks
import ./helpers/clients { connect, expect_line, expect_reply, with_client }
import ./helpers/servers { start_server, stop_server }

// Keeps that many of aurora's connections open while `meanwhile` runs.
fn with_connections<E>(port: net.Port, count: Int, meanwhile: fn() fails E) {
  if count == 0 { return meanwhile() }
  with_client(port, "aurora", _ => with_connections(port, count - 1, meanwhile))
}

fn expect_turned_away(port: net.Port) {
  connect(port, "ann", desk => {
    expect_line(edit desk, "ERR later")
    _ = desk.read_exact(1) catch :closed { return }
    panic("the connection wasn't closed")
  })
}

fn main() {
  port = settings.port("PORT") else panic("PORT isn't set")
  server = start_server(port, "32M")
  with_connections(port, 127, () => {
    with_connections(port, 1, () => expect_turned_away(port))
    _ = tasks.sleep(1s)
    expect_reply(port, "ann", "HELD", [])
  })

  stop_server(server)
}
