import server/scenarios { checkpoint }
import ./scenes { restart_either_way, send, shown, store, with_server }

with scenarios

test "a trip shows its gaps until the last one is filled" {
  with_server(() => {
    expect send("ann", "SHOW aurora t1") == "ERR unknown"
    store(["FRAGMENT t1 3 2/3 COD=5"])
    expect shown() == "held missing 1-2 3:1,3 declaration"
    store(["DECLARE t1 5 COD=12 HAD=4", "FRAGMENT t1 1 1/1 COD=7"])
    expect shown() == "held missing 2 3:1,3 4-5"

    restart_either_way()
    store([
      "FRAGMENT t1 5 1/1",
      "FRAGMENT t1 3 3/3 HAD=1",
      "FRAGMENT t1 3 1/3 HAD=3",
      "FRAGMENT t1 2 1/1",
    ])
    expect shown() == "held missing 4"  // The totals already agree, but that isn't enough.
    store(["FRAGMENT t1 4 1/1"])
    expect shown() == "ready"
  })
}

test "each species has to agree, even if the sum of them all does" {
  with_server(() => {
    store([
      "FRAGMENT t1 1 1/1 COD=10 HAD=5 POK=3 WHG=2 SOL=0",
      "DECLARE t1 1 COD=9 HAD=6 LIN=3 WHG=2 PLE=0",
    ])
    expect shown() == "held mismatch COD=10/9 HAD=5/6 LIN=0/3 POK=3/0"
  })
}

test "a haul beyond the declared last one holds the trip back, whichever came first" {
  with_server(() => {
    (first, second) =
      each(("DECLARE t1 1 COD=5", "FRAGMENT t1 3 1/2"), ("FRAGMENT t1 3 1/2", "DECLARE t1 1 COD=5"))
    store(["FRAGMENT t1 1 1/1 COD=5", first, second])
    expect shown() == "held surplus 3"
  })
}

test "the first declaration stands" {
  with_server(() => {
    store(["FRAGMENT t1 1 1/1 COD=5", "DECLARE t1 1 COD=4"])
    expect send("aurora", "DECLARE t1 1 COD=4") == "OK repeated"
    expect send("aurora", "DECLARE t1 1 COD=5") == "ERR conflict"
    expect send("aurora", "DECLARE t1 2 COD=4") == "ERR conflict"
    expect send("ann", "SHOW aurora t1") == """
      OK 3
      aurora t1 held mismatch COD=5/4 conflicts 2
      conflict declaration 1 COD=5
      conflict declaration 2 COD=4
      """
  })
}

test "a conflict is logged, and shown once to validators, but doesn't hold the trip back" {
  with_server(() => {
    store(["FRAGMENT t1 1 1/1 COD=5"])
    since = checkpoint()
    for line in ["FRAGMENT t1 1 1/1 COD=6", "FRAGMENT t1 1 2/2", "FRAGMENT t1 1 1/1 COD=6"] {
      expect send("aurora", line) == "ERR conflict"
    }

    expect since.was_logged("fragment 1 1/1 COD=6")
    store(["DECLARE t1 1 COD=5"])
    restart_either_way()
    expect send("ann", "SHOW aurora t1") == """
      OK 3
      aurora t1 ready conflicts 2
      conflict fragment 1 1/1 COD=6
      conflict fragment 1 2/2
      """
  })
}

test "a trip keeps its first hundred conflicts, and still refuses the later ones" {
  var record = Trip.new()
  for last_haul in 1..=150 {
    receipt = record.receive(:declaration(records.Declaration { last_haul, landed: [] }))
    expect receipt == if last_haul == 1 { :stored } else { :conflicting }
  }

  expect record.conflicts.size == 100
}
