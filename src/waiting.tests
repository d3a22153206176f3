import server/scenarios { checkpoint, close, send_sigterm, set_disk_fault, wait, write_bytes }
import ./scenes { receive, release_of, send, sign_in, store, store_trip, with_server }

with scenarios

// Sends a line, and checks that no reply comes at once.
fn begin(connection: Str, line: Str) {
  expect write_bytes(connection, "{line}\n", 50ms).bytes() == ""
}

test "validators are served in the order they asked, as soon as a trip is ready" {
  with_server(() => {
    for name in ["bo", "cy"] { sign_in(name) }
    simulate(only: [], () => {
      for name in ["cy", "ann", "bo"] { begin(name, "NEXT 600") }
      for (trip, name) in [("t1", "cy"), ("t2", "ann")] {
        store_trip(trip)
        expect receive(name, 100ms) == release_of(trip, name)
      }

      begin("cy", "NEXT 600")
      store_trip("t3")
      expect receive("bo", 100ms) == release_of("t3", "bo")
      expect receive("cy") == ""
    })
  })
}

test "a newcomer can't overtake a validator whose turn is waiting for a slow disk" {
  with_server(() => {
    for name in ["borealis", "bo"] { sign_in(name) }
    store(["FRAGMENT t1 1 1/1 COD=5"])
    set_disk_fault(:slow(500ms))
    begin("borealis", "DECLARE other 1")
    begin("ann", "NEXT 600")
    begin("aurora", "DECLARE t1 1 COD=5")
    begin("bo", "NEXT 600")
    expect receive("ann", 10s) == release_of("t1", "ann")
    expect receive("bo") == ""
  })
}

test "a validator that has left, or whose time is up, takes no trip" {
  with_server(() => {
    for name in ["bo", "cy"] { sign_in(name) }
    begin("ann", "NEXT 600")
    begin("bo", "NEXT 90")
    begin("cy", "NEXT 9223372036854775807")
    close("ann")
    expect receive("bo", 89s) == ""
    expect receive("bo") == "OK 0"

    store_trip("t1")
    expect receive("cy") == release_of("t1", "cy")
  })
}

test "a trip is released even if its vessel hung up before it was saved" {
  with_server(() => {
    store(["FRAGMENT t1 1 1/1 COD=5"])
    begin("ann", "NEXT 600")
    set_disk_fault(:slow(500ms))
    begin("aurora", "DECLARE t1 1 COD=5")
    close("aurora")
    expect receive("ann", 10s) == release_of("t1", "ann")
  })
}

test "a release that can't be saved isn't made, and the trip is still there afterward" {
  with_server(() => {
    store_trip("t1")
    set_disk_fault(:full)
    expect write_bytes("ann", "NEXT 600\n", 30s).bytes() == "ERR later\n"
    set_disk_fault(:ok)
    wait(10s)
    expect send("ann", "NEXT") == release_of("t1", "ann")
  })
}

test "a shutdown ends a wait" {
  with_server(() => {
    begin("ann", "NEXT 600")
    since = checkpoint()
    send_sigterm()
    expect since.exit_codes() == [0] and checkpoint().at - since.at < 2000
    expect receive("ann") == "OK 0"
  })
}
