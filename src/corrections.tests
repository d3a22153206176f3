import tasks
import server/scenarios
import ./scenes {
  receive, release_of, restart_either_way, send, shown, sign_in, sign_in_on, store, store_trip,
  told_at_sign_in, with_server,
}

with scenarios

test "the first correction to take a number keeps it, and anything different is a conflict" {
  with_server(() => {
    store(["CORRECT t1 1/1 HAUL 1 HAD=5 COD=40"])
    for rest in ["1/2 HAUL 1 COD=40 HAD=5", "1/1 STRIKE 1", "1/1 DECLARATION 1 HAD=5 COD=40"] {
      expect send("aurora", "CORRECT t1 {rest}") == "ERR conflict"
    }

    restart_either_way()
    expect send("aurora", "CORRECT t1 1/1 HAUL 1 COD=40 HAD=5") == "OK repeated"
    expect send("ann", "SHOW aurora t1") == """
      OK 4
      aurora t1 held missing declaration corrections 1 conflicts 3
      conflict correction 1/2 haul 1 COD=40 HAD=5
      conflict correction 1/1 strike 1
      conflict correction 1/1 declaration 1 COD=40 HAD=5
      """
  })
}

test "a trip is held back for every correction up to the highest end that's stored" {
  with_server(() => {
    store(["FRAGMENT t1 2 1/1", "CORRECT t1 2/3 STRIKE 9"])
    expect send("aurora", "CORRECT t1 2/9 STRIKE 9") == "ERR conflict"
    expect told_at_sign_in() == "RESEND t1 1 declaration correction:1,3"
    store(["FRAGMENT t1 1 1/1", "DECLARE t1 2", "CORRECT t1 1/1 STRIKE 9"])

    restart_either_way()
    expect told_at_sign_in() == "RESEND t1 correction:3"
    store(["CORRECT t1 3/4 STRIKE 9"])
    expect send("ann", "HELD")
      == "OK 1\naurora t1 held missing correction:4 corrections 3 conflicts 1"
    expect send("ann", "NEXT") == "OK 0"
    store(["CORRECT t1 4/4 STRIKE 9"])
    expect send("ann", "NEXT").contains("aurora t1 released ann corrections 4 conflicts 1")
  })
}

test "the highest-numbered declaration stands, whatever arrives after it" {
  with_server(() => {
    store(["FRAGMENT t1 1 1/1 COD=5", "CORRECT t1 2/2 DECLARATION 1 COD=6"])
    expect told_at_sign_in() == "RESEND t1 correction:1"
    store(["CORRECT t1 1/2 DECLARATION 1 COD=5", "DECLARE t1 3 HAD=7"])
    expect send("aurora", "DECLARE t1 1 COD=6") == "ERR conflict"  // It differs from the original.

    restart_either_way()
    expect send("ann", "HELD") == "OK 1\naurora t1 held mismatch COD=5/6 corrections 2 conflicts 1"
    store(["CORRECT t1 3/3 DECLARATION 1 COD=5"])
    expect send("ann", "NEXT").contains("\nhaul 1 COD=5\nlanded COD=5\n")
  })
}

test "a corrected haul isn't asked for, and its late fragments count toward nothing" {
  with_server(() => {
    store(["FRAGMENT t1 1 1/3 HAD=9", "CORRECT t1 2/2 HAUL 3 COD=2"])
    expect shown() == "held missing 1:2,3 2 declaration correction:1 corrections 1"
    store(["CORRECT t1 1/2 HAUL 3 COD=50", "CORRECT t1 3/3 HAUL 1 COD=3", "DECLARE t1 3 COD=5"])
    store(["FRAGMENT t1 1 2/3 HAD=1", "FRAGMENT t1 3 1/1 COD=20"])

    restart_either_way()
    expect shown() == "held missing 2 corrections 3"
    store(["FRAGMENT t1 2 1/1"])
    expect send("ann", "NEXT").contains("\nhaul 1 COD=3\nhaul 2\nhaul 3 COD=2\nlanded COD=5")
  })
}

test "a struck haul is no gap, and only holds a trip back if it isn't above the last" {
  with_server(() => {
    store(["FRAGMENT t1 9 1/2 COD=1", "CORRECT t1 1/1 STRIKE 2", "CORRECT t1 2/2 STRIKE 5"])
    expect shown() == "held missing 1 3-4 6-8 9:2 declaration struck 2 5 corrections 2"
    store(["FRAGMENT t1 3 1/1 COD=4", "CORRECT t1 3/3 STRIKE 9"])
    expect shown() == "held missing 1 declaration struck 2 corrections 3"
    store(["FRAGMENT t1 1 1/1", "DECLARE t1 2"])
    expect shown() == "held surplus 3 struck 2 mismatch COD=4/0 corrections 3"
    store(["CORRECT t1 4/5 STRIKE 3", "CORRECT t1 5/5 DECLARATION 1"])
    expect shown() == "ready corrections 5"
    store(["CORRECT t1 6/6 HAUL 9"])
    expect shown() == "held surplus 9 corrections 6"
  })
}

test "a log ends with what was replaced, by haul and part, and then the corrections by number" {
  with_server(() => {
    store([
      "CORRECT t1 4/4 DECLARATION 2 HAD=2 COD=3",
      "FRAGMENT t1 7 1/1 POK=1",
      "FRAGMENT t1 2 3/3 HAD=20",
      "CORRECT t1 3/4 HAUL 2 HAD=2",
      "CORRECT t1 1/2 STRIKE 7",
      "FRAGMENT t1 2 1/3 HAD=1 COD=1",
      "FRAGMENT t1 1 1/1 COD=3",
      "DECLARE t1 7",
      "CORRECT t1 2/2 STRIKE 5",
    ])
    log = """
      OK 12
      aurora t1 released ann corrections 4
      haul 1 COD=3
      haul 2 HAD=2
      landed COD=3 HAD=2
      replaced fragment 2 1/3 COD=1 HAD=1
      replaced fragment 2 3/3 HAD=20
      replaced fragment 7 1/1 POK=1
      replaced declaration 7
      correction 1/2 strike 7
      correction 2/2 strike 5
      correction 3/4 haul 2 HAD=2
      correction 4/4 declaration 2 COD=3 HAD=2
      """
    expect send("ann", "NEXT") == log

    restart_either_way()
    sign_in("bo")
    expect send("ann", "SHOW aurora t1") == log
    expect send("bo", "SHOW aurora t1") == "OK 1\naurora t1 released ann corrections 4"
  })
}

test "an original that's first heard of after the release is a conflict, even if it was replaced" {
  with_server(() => {
    store(["FRAGMENT t1 2 1/2", "CORRECT t1 1/3 HAUL 1", "CORRECT t1 2/3 STRIKE 2"])
    store(["CORRECT t1 3/3 DECLARATION 1"])
    log = send("ann", "NEXT").lines()[2..].join("\n")
    for line in ["FRAGMENT t1 1 1/1", "FRAGMENT t1 2 2/2", "DECLARE t1 1"] {
      expect send("aurora", line) == "ERR conflict"
    }

    restart_either_way()
    expect send("aurora", "FRAGMENT t1 2 1/2") == "OK repeated"
    expect send("ann", "SHOW aurora t1").lines()[1..].join("\n") == """
      aurora t1 released ann corrections 3 conflicts 3
      {log}
      conflict fragment 1 1/1
      conflict fragment 2 2/2
      conflict declaration 1
      """
  })
}

test "a correction that makes a trip ready wakes a validator who's waiting" {
  with_server(() => {
    store(["FRAGMENT t1 1 1/1 COD=5", "DECLARE t1 1 COD=6"])
    expect send("ann", "NEXT 600") == ""
    store(["CORRECT t1 1/1 HAUL 1 COD=6"])
    expect receive("ann").contains("released ann corrections 1\nhaul 1 COD=6\n")
  })
}

test "a correction that races a release either holds the trip back or is a conflict" {
  with_server(() => {
    store_trip("t1")
    (receipt, log) = simulate(only: [], () => {
      tasks.all(() => send("aurora", "CORRECT t1 1/2 HAUL 1 COD=6"), () => send("ann", "NEXT"))
    })

    expect (receipt, log) == ("OK stored", "OK 0")
      or (receipt, log) == ("ERR conflict", release_of("t1", "ann"))
  })
}

test "a released trip can't be corrected" {
  with_server(() => {
    store_trip("t1")
    expect send("ann", "NEXT") == release_of("t1", "ann")
    expect send("aurora", "CORRECT t1 1/1 STRIKE 1") == "ERR conflict"

    restart_either_way()
    expect send("ann", "SHOW aurora t1") == """
      OK 4
      aurora t1 released ann conflicts 1
      haul 1 COD=5
      landed COD=5
      conflict correction 1/1 strike 1
      """
  })
}

test "when two corrections arrive at once under one number, the one that's confirmed is kept" {
  with_server(() => {
    sign_in_on("second link", "aurora")
    sent = [("aurora", "CORRECT t1 1/1 STRIKE 1"), ("second link", "CORRECT t1 1/1 STRIKE 2")]
    replies = simulate(only: [], () => tasks.map(sent, ((link, line)) => send(link, line)))
    expect replies.sorted() == ["ERR conflict", "OK stored"]
    expect send("aurora", sent[if replies[0] == "OK stored" { 0 } else { 1 }].1) == "OK repeated"
  })
}

test "a bad correction, or one from a validator, stores nothing" {
  with_server(() => {
    for rest in [
      "0/1 STRIKE 1",
      "2/1 STRIKE 1",
      "1/101 STRIKE 1",
      "1 STRIKE 1",
      "1/1 STRIKE 1 COD=5",
      "1/1 HAUL 1001",
      "1/1 HAUL 1 COD=1 COD=2",
      "1/1 DECLARATION 0",
    ] {
      expect send("aurora", "CORRECT t7 {rest}") == "ERR bad"
    }

    expect send("ann", "CORRECT t7 1/1 STRIKE 1") == "ERR bad"
    expect send("ann", "SHOW aurora t7") == "ERR unknown"
  })
}
