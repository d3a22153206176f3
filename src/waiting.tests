import tasks
import server/scenarios { checkpoint, close, send_sigterm, set_disk_fault, wait, write_bytes }
import ./scenes {
  receive, reconnect, release_of, send, sign_in, sign_in_on, store, store_trip, with_server,
}

with scenarios

// Sends a line, and checks that no reply comes at once.
fn begin(connection: Str, line: Str) {
  expect write_bytes(connection, "{line}\n", 50ms).bytes() == ""
}

test "validators are served in the order they asked, as soon as a trip is ready" {
  with_server(() => {
    for name in ["bo", "cy"] { sign_in(name) }
    simulate(only: [], () => {
      for name in ["cy", "ann", "bo"] { begin(name, "NEXT 600") }
      for (trip, name) in [("t1", "cy"), ("t2", "ann")] {
        store_trip(trip)
        expect receive(name, 100ms) == release_of(trip, name)
      }

      begin("cy", "NEXT 600")
      store_trip("t3")
      expect receive("bo", 100ms) == release_of("t3", "bo")
      expect receive("cy") == ""
    })
  })
}

test "a newcomer can't overtake a validator whose turn is waiting for a slow disk" {
  with_server(() => {
    for name in ["borealis", "bo"] { sign_in(name) }
    store(["FRAGMENT t1 1 1/1 COD=5"])
    set_disk_fault(:slow(500ms))
    begin("borealis", "DECLARE other 1")
    begin("ann", "NEXT 600")
    begin("aurora", "DECLARE t1 1 COD=5")
    begin("bo", "NEXT 600")
    expect receive("ann", 10s) == release_of("t1", "ann")
    expect receive("bo") == ""
  })
}

test "a validator that has left, or whose time is up, takes no trip" {
  with_server(() => {
    for name in ["bo", "cy"] { sign_in(name) }
    begin("ann", "NEXT 600")
    begin("bo", "NEXT 90")
    begin("cy", "NEXT 9223372036854775807")
    close("ann")
    expect receive("bo", 89s) == ""
    expect receive("bo") == "OK 0"

    store_trip("t1")
    expect receive("cy") == release_of("t1", "cy")
  })
}

test "a trip is released even if its vessel hung up before it was saved" {
  with_server(() => {
    store(["FRAGMENT t1 1 1/1 COD=5"])
    begin("ann", "NEXT 600")
    set_disk_fault(:slow(500ms))
    begin("aurora", "DECLARE t1 1 COD=5")
    close("aurora")
    expect receive("ann", 10s) == release_of("t1", "ann")
  })
}

test "a release that can't be saved isn't made, and the trip is still there afterward" {
  with_server(() => {
    store_trip("t1")
    set_disk_fault(:full)
    expect write_bytes("ann", "NEXT 600\n", 30s).bytes() == "ERR later\n"
    set_disk_fault(:ok)
    wait(10s)
    expect send("ann", "NEXT") == release_of("t1", "ann")
  })
}

test "a validator whose time is up behind a slow release isn't told that no trip is ready" {
  with_server(() => {
    sign_in("bo")
    for trip in ["t1", "t2"] { store_trip(trip) }
    set_disk_fault(:slow(1500ms))
    begin("ann", "NEXT 600")
    expect send("bo", "NEXT") == "ERR later"
    expect receive("ann") == release_of("t1", "ann")
    expect send("bo", "NEXT") == release_of("t2", "bo")
  })
}

test "a shutdown ends a wait" {
  with_server(() => {
    begin("ann", "NEXT 600")
    since = checkpoint()
    send_sigterm()
    expect since.exit_codes() == [0] and checkpoint().at - since.at < 2000
    expect receive("ann") == "OK 0"
  })
}

// ## Against a plain line

type Desk = ann | bo | cy
type Burst = Int where 1 <= it <= 3

type Event =
  | asks(Desk, is_patient: Bool)
  | hangs_up(Desk)
  | trips_arrive(Burst)  // They're sent together, so several may be ready before any is taken.

type Events = List<Event> where it.size <= 14

type PlainLine { waiting: List<Desk> = [], ready: List<Text> = [], trip_count: Int = 0 }

fn PlainLine.act(edit self, event: Event) {
  match event {
    :asks(desk, _) if @waiting.has(desk) => {}
    :asks(desk, is_patient) => {
      reply = write_bytes(desk.name, if is_patient { "NEXT 3600\n" } else { "NEXT\n" }, 1s).bytes()
      if not @ready.is_empty() {
        expect reply == "{release_of(@ready.remove(0), desk.name)}\n"
      } else if is_patient {
        expect reply == ""
        @waiting.push(desk)
      } else {
        expect reply == "OK 0\n"
      }
    }
    :hangs_up(desk) => {
      reconnect(desk.name)
      @waiting.retain(other => other != desk)
    }
    :trips_arrive(count) => {
      trips = List.filled_by(count, index => "t{@trip_count + index}")
      for trip in trips { store(["FRAGMENT {trip} 1 1/1 COD=5"]) }
      expect send("aurora", trips.map(trip => "DECLARE {trip} 1 COD=5").join("\n"))
        == trips.map(_ => "OK stored").join("\n")
      @trip_count += count
      @ready.extend(trips)
    }
  }
}

// Nobody who's waiting is told anything else, or is left waiting while there's a trip.
fn PlainLine.check_deliveries(edit self) {
  while not @waiting.is_empty() and not @ready.is_empty() {
    desk = @waiting.remove(0)
    expect receive(desk.name, 1s) == release_of(@ready.remove(0), desk.name)
  }

  for desk in @waiting { expect receive(desk.name, 100ms) == "" }
}

test "the trip that's been ready longest goes to the validator who's waited longest" (
  events: Events,
) {
  with_server(() => {
    for name in ["bo", "cy"] { sign_in(name) }
    var line = PlainLine {}
    for event in events {
      line.act(event)
      line.check_deliveries()
    }
  })
}

test "trips that become ready in one write to the disk go to the validators in order" {
  with_server(() => {
    for name in ["borealis", "bo", "cy"] { sign_in(name) }
    sign_in_on("second link", "aurora")
    store(["FRAGMENT t1 1 1/1 COD=5", "FRAGMENT t2 1 1/1 COD=5"])
    for name in ["cy", "ann", "bo"] { begin(name, "NEXT 600") }

    set_disk_fault(:slow(500ms))
    begin("borealis", "DECLARE other 1")
    begin("aurora", "DECLARE t2 1 COD=5")
    begin("second link", "DECLARE t1 1 COD=5")
    expect receive("cy", 10s) == release_of("t2", "cy")
    expect receive("ann", 10s) == release_of("t1", "ann")
    expect receive("bo") == ""
  })
}

test "a validator keeps their place if the trip that woke them is held back again or withdrawn" {
  with_server(() => {
    sign_in("bo")
    sign_in_on("second link", "aurora")
    store(["FRAGMENT t1 1 1/1 COD=5"])
    for name in ["ann", "bo"] { expect send(name, "NEXT 600") == "" }

    // A surplus haul or a withdrawal races with the release. It's a conflict if it loses.
    rival = each("FRAGMENT t1 2 1/1", "WITHDRAW t1")
    lines = [("aurora", "DECLARE t1 1 COD=5"), ("second link", rival)]
    replies = simulate(only: [], () => tasks.map(lines, ((link, line)) => send(link, line)))
    store_trip("t2")
    if replies[1] == "OK stored" {
      expect receive("ann") == release_of("t2", "ann") and receive("bo") == ""
    } else {
      expect replies == ["OK stored", "ERR conflict"]
      expect receive("ann") == release_of("t1", "ann") and receive("bo") == release_of("t2", "bo")
    }
  })
}

test "a validator who won't wait can't take the trip of one who has" {
  with_server(() => {
    sign_in("bo")
    store(["FRAGMENT t1 1 1/1 COD=5"])
    begin("ann", "NEXT 600")
    set_disk_fault(:slow(500ms))
    begin("aurora", "DECLARE t1 1 COD=5")
    expect send("bo", "NEXT") == "OK 0"
    expect receive("ann", 10s) == release_of("t1", "ann")
  })
}

// ## When the line is slow

type SyncMilliseconds = Int where 1 <= it <= 4000
type WaitSeconds = Int where 0 <= it <= 3
type Waits = List<WaitSeconds> where it.size <= 6
type TripCount = Int where 0 <= it <= 6

test "however slow the line is, nobody is told that there's no trip while one is left" (
  sync: SyncMilliseconds,
  waits: Waits,
  trip_count: TripCount,
) {
  with_server(() => {
    for index in 0..trip_count { store_trip("t{index}") }
    for index in 0..waits.size { sign_in_on("desk {index}", "bo") }

    set_disk_fault(:slow(Duration.from_ms(sync)))
    replies = tasks.map_index(waits.size, index => {
      write_bytes("desk {index}", "NEXT {waits[index]}\n", 1m).bytes().utf8_lossy()
    })

    // The trips that were taken are the oldest, and the rest are still there.
    set_disk_fault(:ok)
    taken = replies.filter(reply => reply is not "OK 0\n" | "ERR later\n")
    expect taken.sorted()
      == List.filled_by(taken.size, index => release_of("t{index}", "bo") + "\n")
    for index in taken.size..trip_count {
      expect send("ann", "NEXT") == release_of("t{index}", "ann")
    }

    if replies.has("OK 0\n") { expect taken.size == trip_count }

    // Nobody is put off if the line moves quickly.
    if sync * waits.size < 1000 { expect not replies.has("ERR later\n") }
  })
}
