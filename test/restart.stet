// Checks that the built server comes back from a restart as it was. A simulation has no memory
// limit, so it can't show that.
import exec
import net
import settings
import system
import tasks
import ./helpers/clients { expect_reply, expect_room_for, fill_memory, store_trips }
import ./helpers/servers { start_if_it_fits, start_server, stop_server }
import ./helpers/trips { catches }

const desk_count = 10

// ## Originals that came late

fn late_original(trip: Str) -> List<Text> {
  [
    "CORRECT {trip} 1/1 DECLARATION 1 COD=5",
    "FRAGMENT {trip} 1 1/1 COD=5",
    "DECLARE {trip} 1{catches(0, 200, 5)}",
  ]
}

fn expect_late_original(port: net.Port, trip: Str) {
  expect_reply(port, "ann", "NEXT", [
    "aurora {trip} released ann corrections 1",
    "haul 1 COD=5",
    "landed COD=5",
    "replaced declaration 1{catches(0, 200, 5)}",
    "correction 1/1 declaration 1 COD=5",
  ])
}

// A folder that a stopped server has left, with aurora's trips t1 to t`count`.
data SavedTrips { folder: Text, count: Int }

fn check_late_originals(port: net.Port, memory_limit: Setting, count: Int) -> SavedTrips {
  folder = "late{count}"
  first = start_server(port, memory_limit, folder)
  store_trips(port, count, late_original)
  stop_server(first)

  second = start_server(port, memory_limit, folder)
  expect_room_for(port, "a")
  expect_late_original(port, "t1")
  _ = exec.stop(second, :kill, 10s)

  third = start_server(port, memory_limit, folder)
  expect_room_for(port, "b")
  expect_late_original(port, "t2")
  stop_server(third)
  SavedTrips { folder, count }
}

// ## A limit that's too low

// The trips have to need over 32 MB, and fit in 256.
fn check_lowered_limit(port: net.Port, saved: SavedTrips) {
  if start_if_it_fits(port, "32M", saved.folder) is some(listening) {
    stop_server(listening)
    panic("it listened at 32 MB")
  }

  server = start_server(port, "256M", saved.folder)
  last = "aurora t{saved.count}"
  expect_reply(port, "ann", "SHOW {last}", ["{last} ready corrections 1"])
  stop_server(server)
}

// A server that's full under the lowest limit that there is still starts.
fn check_smallest_server(port: net.Port) {
  first = start_server(port, "16M", "smallest")
  fill_memory(port, late_original)
  _ = exec.stop(first, :kill, 10s)

  for _ in 0..5 {
    server = start_server(port, "16M", "smallest")
    expect_reply(port, "ann", "SHOW borealis t1", ["borealis t1 ready corrections 1"])
    stop_server(server)
  }
}

// Raises the limit in small steps until the server listens. It then has to answer.
fn check_lowest_limit(port: net.Port, count: Int) {
  folder = "limits{count}"
  first = start_server(port, none, folder)
  store_trips(port, count, late_original)
  stop_server(first)

  for kilobytes in 16 << 10..=48 << 10 by 256 {
    limit = system.any_setting("{kilobytes}K")
    server = start_if_it_fits(port, limit, folder) else continue
    Log.line("{count} trips are loaded at {kilobytes} KB")
    tasks.each_index(desk_count, _ => {
      expect_reply(port, "ann", "SHOW aurora t{count}", ["aurora t{count} ready corrections 1"])
    })

    stop_server(server)
    return
  }

  panic("no limit was enough")
}

// ## Withdrawn trips

fn check_withdrawn_trips(port: net.Port) {
  first = start_server(port, "256M", "withdrawn")
  store_trips(port, 18_000, trip => [
    "FRAGMENT {trip} 1000 1/1",
    "FRAGMENT {trip} 999 1/1",
    "WITHDRAW {trip}",
  ])
  stop_server(first)

  second = start_server(port, "256M", "withdrawn")
  expect_reply(port, "ann", "SHOW aurora t18000", ["aurora t18000 withdrawn"])
  expect_room_for(port, "a")
  stop_server(second)
}

// ## A long queue

fn twice_corrected(trip: Str) -> List<Text> {
  [
    "FRAGMENT {trip} 1 1/1 COD=5",
    "DECLARE {trip} 1 COD=5",
    "CORRECT {trip} 1/2 HAUL 1 COD=6",
    "CORRECT {trip} 2/2 DECLARATION 1 COD=6",
  ]
}

fn check_long_queue(port: net.Port) {
  first = start_server(port, none, "queue")
  store_trips(port, 70_000, twice_corrected)
  stop_server(first)

  started_at = Clock.monotonic()
  second = start_server(port, none, "queue")
  if Clock.monotonic() - started_at > 3s { panic("the start took over 3 s") }

  for trip in ["t1", "t2"] {
    expect_reply(port, "ann", "NEXT", [
      "aurora {trip} released ann corrections 2",
      "haul 1 COD=6",
      "landed COD=6",
      "replaced fragment 1 1/1 COD=5",
      "replaced declaration 1 COD=5",
      "correction 1/2 haul 1 COD=6",
      "correction 2/2 declaration 1 COD=6",
    ])
  }

  stop_server(second)
}

fn main() {
  port = settings.port("PORT") else panic("PORT isn't set")
  for count in [1000, 1100, 1200, 1600, 2200, 3000] { check_lowest_limit(port, count) }
  _ = check_late_originals(port, "64M", 2000)
  saved = check_late_originals(port, "256M", 10_000)
  check_lowered_limit(port, saved)
  check_smallest_server(port)
  check_withdrawn_trips(port)
  check_long_queue(port)
}
