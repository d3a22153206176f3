// With memory full, releases every trip. None is refused, and the built server can start again.
import settings
import server/listener
import ./helpers/clients { expect_reply, fill_memory, read_reply, with_client }
import ./helpers/servers { start_server, stop_server }

fn release_every_trip(edit desk: listener.Connection) {
  loop {
    desk.send("NEXT\n")
    log = read_reply(edit desk) else panic("a release was refused")
    if log.is_empty() { break }
  }
}

// The smallest trips make the longest queue, and the lowest limit leaves the least room.
fn main() {
  port = settings.port("PORT") else panic("PORT isn't set")
  server = start_server(port, "16M")
  fill_memory(port, trip => ["FRAGMENT {trip} 1 1/1", "DECLARE {trip} 1"])
  with_client(port, "ann", release_every_trip)

  stop_server(server)

  restarted = start_server(port, "16M")
  expect_reply(port, "bo", "MINE", [])
  stop_server(restarted)
}
