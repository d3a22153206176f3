// Checks that the built server comes back from a restart as it was. A simulation has no memory
// limit, so it can't show that.
import exec
import net
import settings
import ./clients {
  catches, expect_reply, expect_room_for, start_if_it_fits, start_server, stop_server, store_trips,
}

// ## Originals that came late

fn late_original(trip: Str) -> List<Text> {
  [
    "CORRECT {trip} 1/1 DECLARATION 1 COD=5",
    "FRAGMENT {trip} 1 1/1 COD=5",
    "DECLARE {trip} 1{catches(0, 200, 5)}",
  ]
}

fn expect_late_original(port: net.Port, trip: Str) {
  expect_reply(port, "ann", "NEXT", [
    "aurora {trip} released ann corrections 1",
    "haul 1 COD=5",
    "landed COD=5",
    "replaced declaration 1{catches(0, 200, 5)}",
    "correction 1/1 declaration 1 COD=5",
  ])
}

fn check_late_originals(port: net.Port, memory_limit: Setting, count: Int) {
  folder = "late{count}"
  first = start_server(port, memory_limit, folder)
  store_trips(port, count, late_original)
  stop_server(first)

  second = start_server(port, memory_limit, folder)
  expect_room_for(port, "a")
  expect_late_original(port, "t1")
  _ = exec.stop(second, :kill, 10s)

  third = start_server(port, memory_limit, folder)
  expect_room_for(port, "b")
  expect_late_original(port, "t2")
  stop_server(third)
}

// ## A limit that's too low

fn check_lowered_limit(port: net.Port) {
  if start_if_it_fits(port, "32M", "late10000") is not none { panic("it listened at 32 MB") }

  server = start_server(port, "256M", "late10000")
  expect_reply(port, "ann", "SHOW aurora t10000", ["aurora t10000 ready corrections 1"])
  stop_server(server)
}

// ## Withdrawn trips

fn check_withdrawn_trips(port: net.Port) {
  first = start_server(port, "256M", "withdrawn")
  store_trips(port, 18_000, trip => [
    "FRAGMENT {trip} 1000 1/1",
    "FRAGMENT {trip} 999 1/1",
    "WITHDRAW {trip}",
  ])
  stop_server(first)

  second = start_server(port, "256M", "withdrawn")
  expect_reply(port, "ann", "SHOW aurora t18000", ["aurora t18000 withdrawn"])
  expect_room_for(port, "a")
  stop_server(second)
}

fn main() {
  port = settings.port("PORT") else panic("PORT isn't set")
  check_late_originals(port, "64M", 2000)
  check_late_originals(port, "256M", 10_000)
  check_lowered_limit(port)
  check_withdrawn_trips(port)
}
