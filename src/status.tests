import server/scenarios
import ./scenes { restart_either_way, send, store, with_server }

with scenarios

fn shown() -> Text {
  send("ann", "SHOW aurora t1").trim_prefix("OK 1\naurora t1 ")
}

test "a trip shows its gaps until the last one is filled" {
  with_server(() => {
    expect send("ann", "SHOW aurora t1") == "ERR unknown"
    store(["FRAGMENT t1 3 2/3 COD=5"])
    expect shown() == "held missing 1-2 3:1,3 declaration"
    store(["DECLARE t1 5 COD=12 HAD=4", "FRAGMENT t1 1 1/1 COD=7"])
    expect shown() == "held missing 2 3:1,3 4-5"

    restart_either_way()
    store([
      "FRAGMENT t1 5 1/1",
      "FRAGMENT t1 3 3/3 HAD=1",
      "FRAGMENT t1 3 1/3 HAD=3",
      "FRAGMENT t1 2 1/1",
    ])
    expect shown() == "held missing 4"  // The totals already agree, but that isn't enough.
    store(["FRAGMENT t1 4 1/1"])
    expect shown() == "ready"
  })
}

test "each species has to agree, even if the sum of them all does" {
  with_server(() => {
    store([
      "FRAGMENT t1 1 1/1 COD=10 HAD=5 POK=3 WHG=2 SOL=0",
      "DECLARE t1 1 COD=9 HAD=6 LIN=3 WHG=2 PLE=0",
    ])
    expect shown() == "held mismatch COD=10/9 HAD=5/6 LIN=0/3 POK=3/0"
  })
}

test "a haul beyond the declared last one holds the trip back, whichever came first" {
  with_server(() => {
    (first, second) =
      each(("DECLARE t1 1 COD=5", "FRAGMENT t1 3 1/2"), ("FRAGMENT t1 3 1/2", "DECLARE t1 1 COD=5"))
    store(["FRAGMENT t1 1 1/1 COD=5", first, second])
    expect shown() == "held surplus 3"
  })
}

test "the first declaration stands" {
  with_server(() => {
    store(["FRAGMENT t1 1 1/1 COD=5", "DECLARE t1 1 COD=4"])
    expect send("aurora", "DECLARE t1 1 COD=4") == "OK repeated"
    expect send("aurora", "DECLARE t1 1 COD=5") == "ERR conflict"
    expect send("aurora", "DECLARE t1 2 COD=4") == "ERR conflict"
    expect shown() == "held mismatch COD=5/4"
  })
}
