import tasks
import server/scenarios
import ./scenes {
  release_of, restart_either_way, send, sign_in, store, store_trip, told_at_sign_in, with_server,
}

with scenarios

test "the first correction to take a number keeps it, and anything different is a conflict" {
  with_server(() => {
    store(["CORRECT t1 1/1 HAUL 1 HAD=5 COD=40"])
    for rest in ["1/2 HAUL 1 COD=40 HAD=5", "1/1 STRIKE 1", "1/1 DECLARATION 1 HAD=5 COD=40"] {
      expect send("aurora", "CORRECT t1 {rest}") == "ERR conflict"
    }

    restart_either_way()
    expect send("aurora", "CORRECT t1 1/1 HAUL 1 COD=40 HAD=5") == "OK repeated"
    expect send("ann", "SHOW aurora t1") == """
      OK 4
      aurora t1 held missing declaration corrections 1 conflicts 3
      conflict correction 1/2 haul 1 COD=40 HAD=5
      conflict correction 1/1 strike 1
      conflict correction 1/1 declaration 1 COD=40 HAD=5
      """
  })
}

test "a trip is held back for every correction up to the highest end that's stored" {
  with_server(() => {
    store(["FRAGMENT t1 2 1/1", "CORRECT t1 2/3 STRIKE 9"])
    expect send("aurora", "CORRECT t1 2/9 STRIKE 9") == "ERR conflict"
    expect told_at_sign_in() == "RESEND t1 1 declaration correction:1,3"
    store(["FRAGMENT t1 1 1/1", "DECLARE t1 2", "CORRECT t1 1/1 STRIKE 9"])

    restart_either_way()
    expect told_at_sign_in() == "RESEND t1 correction:3"
    store(["CORRECT t1 3/4 STRIKE 9"])
    expect send("ann", "HELD")
      == "OK 1\naurora t1 held missing correction:4 corrections 3 conflicts 1"
    expect send("ann", "NEXT") == "OK 0"
    store(["CORRECT t1 4/4 STRIKE 9"])
    expect send("ann", "NEXT").contains("aurora t1 released ann corrections 4 conflicts 1")
  })
}

test "the highest-numbered declaration stands, whatever arrives after it" {
  with_server(() => {
    store(["FRAGMENT t1 1 1/1 COD=5", "CORRECT t1 2/2 DECLARATION 1 COD=6"])
    expect told_at_sign_in() == "RESEND t1 correction:1"
    store(["CORRECT t1 1/2 DECLARATION 1 COD=5", "DECLARE t1 3 HAD=7"])
    expect send("aurora", "DECLARE t1 1 COD=6") == "ERR conflict"  // It differs from the original.

    restart_either_way()
    expect send("ann", "HELD") == "OK 1\naurora t1 held mismatch COD=5/6 corrections 2 conflicts 1"
    store(["CORRECT t1 3/3 DECLARATION 1 COD=5"])
    expect send("ann", "NEXT").contains("\nhaul 1 COD=5\nlanded COD=5\n")
  })
}

test "a released trip can't be corrected" {
  with_server(() => {
    store_trip("t1")
    expect send("ann", "NEXT") == release_of("t1", "ann")
    expect send("aurora", "CORRECT t1 1/1 STRIKE 1") == "ERR conflict"

    restart_either_way()
    expect send("ann", "SHOW aurora t1") == """
      OK 4
      aurora t1 released ann conflicts 1
      haul 1 COD=5
      landed COD=5
      conflict correction 1/1 strike 1
      """
  })
}

test "when two corrections arrive at once under one number, the one that's confirmed is kept" {
  with_server(() => {
    expect send("second link", "VESSEL aurora-0123456789abcdef") == "OK aurora"
    sent = [("aurora", "CORRECT t1 1/1 STRIKE 1"), ("second link", "CORRECT t1 1/1 STRIKE 2")]
    replies = simulate(only: [], () => tasks.map(sent, ((link, line)) => send(link, line)))
    expect replies.sorted() == ["ERR conflict", "OK stored"]
    expect send("aurora", sent[if replies[0] == "OK stored" { 0 } else { 1 }].1) == "OK repeated"
  })
}

test "a bad correction, or one from a validator, stores nothing" {
  with_server(() => {
    for rest in [
      "0/1 STRIKE 1",
      "2/1 STRIKE 1",
      "1/101 STRIKE 1",
      "1 STRIKE 1",
      "1/1 STRIKE 1 COD=5",
      "1/1 HAUL 1001",
      "1/1 HAUL 1 COD=1 COD=2",
      "1/1 DECLARATION 0",
    ] {
      expect send("aurora", "CORRECT t7 {rest}") == "ERR bad"
    }

    expect send("ann", "CORRECT t7 1/1 STRIKE 1") == "ERR bad"
    expect send("ann", "SHOW aurora t7") == "ERR unknown"
  })
}
