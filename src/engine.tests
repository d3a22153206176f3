// What the server has confirmed has to outlast any failure.
import tasks
import server/scenarios {
  kill, power_loss, send_sigterm, set_disk_fault, start, write_bytes, write_file,
}
import ./scenes {
  reconnect, release_of, restart_either_way, send, sign_in, sign_in_on, store, store_trip,
  told_at_sign_in, with_server,
}

with scenarios

// Leaves trips at every stage, and with every kind of record and conflict.
fn fill_gate() {
  sign_in("bo")
  for trip in ["r3", "r2", "r1", "q2", "dropped", "q1", "surplus"] { store_trip(trip) }
  for name in ["bo", "ann", "bo"] { _ = send(name, "NEXT") }
  store(["FRAGMENT surplus 3 1/2", "FRAGMENT gaps 2 2/3 HAD=4"])
  store_trip("fixed")
  store(["CORRECT fixed 2/2 HAUL 1 COD=6", "CORRECT fixed 4/5 DECLARATION 2 COD=6"])
  store(["CORRECT fixed 1/2 STRIKE 2"])
  expect send("aurora", "CORRECT fixed 1/2 STRIKE 1") == "ERR conflict"
  for line in ["FRAGMENT r1 2 1/1", "DECLARE r1 1 COD=6", "FRAGMENT gaps 2 1/2"] {
    expect send("aurora", line) == "ERR conflict"
  }

  expect send("aurora", "DECLARE dropped 2") == "ERR conflict"
  store(["WITHDRAW dropped", "WITHDRAW unheard"])
}

fn expect_filled_gate() {
  for name in ["ann", "bo"] { reconnect(name) }
  expect send("ann", "HELD") == """
    OK 3
    aurora fixed held missing correction:3,5 struck 2 corrections 3 conflicts 1
    aurora gaps held missing 1 2:1,3 declaration conflicts 1
    aurora surplus held surplus 3
    """
  expect send("ann", "MINE") == "OK 1\naurora r2 released ann"
  expect send("bo", "MINE") == "OK 2\naurora r3 released bo\naurora r1 released bo conflicts 2"
  expect send("bo", "SHOW aurora r1") == """
    OK 5
    aurora r1 released bo conflicts 2
    haul 1 COD=5
    landed COD=5
    conflict fragment 2 1/1
    conflict declaration 1 COD=6
    """
  expect send("bo", "SHOW aurora dropped")
    == "OK 2\naurora dropped withdrawn conflicts 1\nconflict declaration 2"
  expect send("bo", "SHOW aurora unheard") == "OK 1\naurora unheard withdrawn"
  for trip in ["q2", "q1"] { expect send("ann", "NEXT") == release_of(trip, "ann") }
  expect send("ann", "NEXT") == "OK 0"
}

test "nothing is lost or released again, whatever fails while a snapshot is saved and loaded" {
  with_server(() => {
    fill_gate()
    simulate(() => {
      send_sigterm()
      start([])
    })

    expect_filled_gate()
  })
}

test "a line that's confirmed is kept, and one that's refused for now isn't, whatever fails" {
  with_server(() => {
    lines = ["FRAGMENT t1 1 1/2 COD=2", "DECLARE t1 1 COD=5", "FRAGMENT t1 1 2/2 COD=3"]
    replies = simulate(() => lines.map(line => send("aurora", line)))

    power_loss()
    start([])
    for name in ["aurora", "ann"] { reconnect(name) }
    for index, line in lines {
      retry = send("aurora", line)
      match replies[index] {
        "OK stored" => expect retry == "OK repeated"
        "ERR later" => expect retry == "OK stored"
        else => expect retry is "OK stored" | "OK repeated"
      }
    }

    expect send("ann", "NEXT") == "OK 3\naurora t1 released ann\nhaul 1 COD=2 COD=3\nlanded COD=5"
  })
}

test "a withdrawal that any reply has confirmed lasts, whatever fails" {
  with_server(() => {
    sign_in_on("second link", "aurora")
    store_trip("t1")
    (receipt, late_receipt) = simulate(() => {
      tasks.all(
        () => send("aurora", "WITHDRAW t1"),
        () => send("second link", "DECLARE t1 1 COD=5"),
      )
    })

    power_loss()
    start([])
    reconnect("ann")
    outcome = (send("ann", "SHOW aurora t1"), send("ann", "NEXT"))
    withdrawn = ("OK 1\naurora t1 withdrawn", "OK 0")
    untouched = ("OK 1\naurora t1 ready", release_of("t1", "ann"))
    if receipt == "OK stored" or late_receipt == "ERR withdrawn" {
      expect outcome == withdrawn
    } else if receipt == "ERR later" {
      expect outcome == untouched
    } else {
      expect outcome == withdrawn or outcome == untouched
    }
  })
}

test "a validator isn't shown a release that a power failure could still undo" {
  with_server(() => {
    sign_in_on("second desk", "ann")
    store_trip("t1")
    set_disk_fault(:slow(2s))
    expect write_bytes("ann", "NEXT\n", 50ms).bytes() == ""
    expect write_bytes("second desk", "{each("MINE", "SHOW aurora t1")}\n", 500ms).bytes() == ""

    power_loss()
    set_disk_fault(:ok)
    start([])
    sign_in("bo")
    expect send("bo", "NEXT") == release_of("t1", "bo")
  })
}

test "a release whose sync fails is answered as unconfirmed, and MINE says what became of it" {
  with_server(() => {
    store_trip("t1")
    set_disk_fault(:error)
    expect write_bytes("ann", "NEXT\n", 1m).bytes() == "ERR unconfirmed\n"

    set_disk_fault(:ok)
    kill()
    start([])
    reconnect("ann")
    outcome = (send("ann", "MINE"), send("ann", "NEXT"))
    expect outcome == ("OK 1\naurora t1 released ann", "OK 0")
      or outcome == ("OK 0", release_of("t1", "ann"))
  })
}

// Starts the server again, with these files in its data folder.
fn restart_on(files: [(Str, [u8])]) {
  send_sigterm()
  for (name, contents) in files { write_file("data/{name}", contents) }
  start([])
  reconnect("ann")
}

// The last build that had no corrections wrote this folder, and was then stopped with SIGTERM.
const data_before_corrections = embed "golden/before_corrections/"

test "data from before there were corrections still opens, and its held trip can be corrected" {
  with_server(() => {
    restart_on(data_before_corrections)
    expect send("ann", "MINE") == "OK 1\naurora gone released ann conflicts 1"
    expect told_at_sign_in() == "CHECK wrong surplus 20 mismatch COD=5/6 HAD=1/0"
    store(["CORRECT wrong 1/2 STRIKE 20", "CORRECT wrong 2/2 DECLARATION 1 COD=5"])
    expect send("ann", "NEXT") == release_of("queued", "ann")
    expect send("ann", "NEXT") == """
      OK 8
      aurora wrong released ann corrections 2 conflicts 1
      haul 1 COD=5
      landed COD=5
      replaced fragment 20 1/2 HAD=1
      replaced declaration 1 COD=6
      correction 1/2 strike 20
      correction 2/2 declaration 1 COD=5
      conflict declaration 1 COD=5
      """
  })
}

// The same, from the last build that had no withdrawals.
const data_before_withdrawals = embed "golden/before_withdrawals/"

test "data from before there were withdrawals still opens, and its trips can be withdrawn" {
  with_server(() => {
    restart_on(data_before_withdrawals)
    expect told_at_sign_in() == "CHECK wrong mismatch COD=5/7"
    store(["WITHDRAW wrong", "WITHDRAW spare"])

    restart_either_way()
    expect send("ann", "SHOW aurora gone") == release_of("gone", "ann")
    expect send("ann", "SHOW aurora wrong")
      == "OK 2\naurora wrong withdrawn conflicts 1\nconflict correction 1/1 strike 1"
    expect send("ann", "NEXT") == release_of("queued", "ann")
    for request in ["NEXT", "HELD"] { expect send("ann", request) == "OK 0" }
  })
}

test "only new records are refused when memory is short" {
  declared = records.Declaration { last_haul: 1, landed: [] }
  expect may_grow(:receive(TripId { vessel: "aurora", trip: "t1" }, :declaration(declared)))
  expect not may_grow(:release_next("ann"))
}
