// With memory full, has hundreds of desks ask the built server for one long page, again and again.
// After each burst, it still has to release a trip and remind a vessel.
import net
import settings
import tasks
import ./helpers/clients { expect_line, expect_reply, fill_memory, try_request, with_client }
import ./helpers/servers { start_server, stop_server }
import ./helpers/trips { gaps, mismatches, send_gappy_trip, send_mismatched_trip }

fn ordinary_trip(trip: Str) -> List<Text> {
  List.filled_by(30, i => "FRAGMENT {trip} {i + 1} 1/1 AAA=10 AAB=10 AAC=10")
    + ["DECLARE {trip} 30 AAA=300 AAB=300 AAC=300"]
}

fn expect_burst(port: net.Port, desk_count: Int, request: Str, lines: [Text]) {
  tasks.each_index(desk_count, _ => {
    if try_request(port, "ann", request) is some(reply) and reply != lines {
      panic("a desk's reply is wrong")
    }
  })
}

fn expect_release(port: net.Port) {
  log = try_request(port, "bo", "NEXT") else panic("NEXT was refused")
  if log.size != 32 or not log[0].starts_with("borealis ") { panic("NEXT gave no trip") }
}

fn check_mismatched_trip(port: net.Port) {
  server = start_server(port, "32M", "mismatched")
  with_client(port, "aurora", vessel => send_mismatched_trip(edit vessel, "x"))
  fill_memory(port, ordinary_trip)

  page: List<Text> = ["aurora x held mismatch{mismatches()}"]
  for request in ["SHOW aurora x", "HELD"] { expect_reply(port, "ann", request, page) }
  for _ in 0..10 {
    expect_burst(port, 300, "HELD", page)
    expect_release(port)
    with_client(port, "aurora", vessel => {
      expect_line(edit vessel, "CHECK x mismatch{mismatches()}")
    })
  }

  stop_server(server)
}

fn check_gappy_trip(port: net.Port) {
  server = start_server(port, "32M", "gappy")
  with_client(port, "aurora", vessel => send_gappy_trip(edit vessel, "x"))
  fill_memory(port, ordinary_trip)
  expect_burst(port, 10, "HELD", ["aurora x held missing {gaps()}"])
  stop_server(server)
}

fn main() {
  port = settings.port("PORT") else panic("PORT isn't set")
  check_mismatched_trip(port)
  check_gappy_trip(port)
}
