import server/scenarios
import ./scenes {
  receive, release_of, restart_either_way, send, store, store_trip, told_at_sign_in, with_server,
}

with scenarios

test "a withdrawn trip only shows its conflicts, and its vessel is no longer reminded of it" {
  with_server(() => {
    store(["DECLARE t1 2 COD=1", "FRAGMENT t1 3 1/1", "CORRECT t1 1/1 STRIKE 1", "DECLARE t2 1"])
    expect send("aurora", "DECLARE t1 3") == "ERR conflict"
    expect told_at_sign_in() == "RESEND t1 2\nCHECK t1 surplus 3 struck 1\nRESEND t2 1"
    store(["WITHDRAW t1"])
    expect receive("aurora", 5m) == "RESEND t2 1"

    restart_either_way()
    expect told_at_sign_in() == "RESEND t2 1"
    expect send("ann", "HELD") == "OK 1\naurora t2 held missing 1"
    expect send("ann", "SHOW aurora t1")
      == "OK 2\naurora t1 withdrawn conflicts 1\nconflict declaration 3"
  })
}

test "a ready trip that's withdrawn leaves the queue for good, and the others keep their order" {
  with_server(() => {
    for trip in ["t4", "t3", "t2", "t1"] { store_trip(trip) }
    store(["WITHDRAW t3"])

    restart_either_way()
    expect send("aurora", "WITHDRAW t3") == "OK repeated"
    expect send("aurora", "DECLARE t3 1 COD=5") == "ERR withdrawn"
    for trip in ["t4", "t2", "t1"] { expect send("ann", "NEXT") == release_of(trip, "ann") }
    expect send("ann", "NEXT") == "OK 0"
  })
}

test "a released trip can't be withdrawn, and its validator sees the attempt" {
  with_server(() => {
    store_trip("t1")
    expect send("ann", "NEXT") == release_of("t1", "ann")
    expect send("aurora", "WITHDRAW t1") == "ERR conflict"

    restart_either_way()
    expect send("aurora", "WITHDRAW t1") == "ERR conflict"
    expect send("aurora", "DECLARE t1 1 COD=5") == "OK repeated"
    expect send("ann", "MINE") == "OK 1\naurora t1 released ann conflicts 1"
    expect send("ann", "SHOW aurora t1") == """
      OK 4
      aurora t1 released ann conflicts 1
      haul 1 COD=5
      landed COD=5
      conflict withdrawal
      """
  })
}
