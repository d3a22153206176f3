import tasks
import server/scenarios { close, write_bytes }
import ./scenes {
  receive, restart_either_way, send, sign_in, sign_in_on, store, store_at_once, store_trip,
  told_at_sign_in, with_server,
}

with scenarios

test "the first copy of a fragment stands, and one that differs is a conflict" {
  with_server(() => {
    expect send("aurora", "FRAGMENT t1 3 2/2 COD=5 HAD=7") == "OK stored"
    expect send("aurora", "FRAGMENT t1 3 2/2 HAD=7 COD=5") == "OK repeated"
    expect send("aurora", "FRAGMENT t1 3 2/2 COD=6 HAD=7") == "ERR conflict"
    expect send("aurora", "FRAGMENT t1 3 1/3 COD=1") == "ERR conflict"
    expect send("aurora", "FRAGMENT t1 3 1/2 COD=1") == "OK stored"
    expect send("aurora", "FRAGMENT t1 3 2/2 COD=5 HAD=7") == "OK repeated"
    expect send("aurora", "FRAGMENT t2 3 2/2 COD=6") == "OK stored"
  })
}

test "a confirmed fragment survives a restart" {
  with_server(() => {
    expect send("aurora", "FRAGMENT t1 3 2/2 COD=5") == "OK stored"
    restart_either_way()
    expect send("aurora", "FRAGMENT t1 3 2/2 COD=5") == "OK repeated"
    expect send("aurora", "FRAGMENT t1 3 1/2") == "OK stored"
  })
}

test "a line that's garbled, too long or cut off stores nothing" {
  with_server(() => {
    expect send("aurora", "FRAGMENT t1 1 1/1 COD=1?0") == "ERR bad"
    expect send("aurora", "FRAGMENT t1 1 1/1 COD=1{" ".repeat(5000)}") == "ERR bad"

    sign_in("aurora")
    _ = write_bytes("aurora", "FRAGMENT t1 1 1/1 COD=12", 1s)
    close("aurora")

    sign_in("aurora")
    expect send("aurora", "FRAGMENT t1 1 1/1 COD=120") == "OK stored"
  })
}

test "a vessel with a thousand held trips has to finish one before it starts another" {
  with_server(() => {
    store(["DECLARE - 1"])  // The name that sorts first counts too.
    store_at_once("aurora", List.filled_by(999, i => "DECLARE t{i} 1"))
    expect send("aurora", "DECLARE extra 1") == "ERR quota"
    expect send("aurora", "CORRECT extra 1/1 STRIKE 1") == "ERR quota"
    expect send("aurora", "WITHDRAW extra") == "ERR quota"
    store(["CORRECT t0 1/1 STRIKE 2"])

    sign_in("borealis")
    expect send("borealis", "DECLARE extra 1") == "OK stored"
    store(["FRAGMENT - 1 1/1", "DECLARE extra 1"])
  })
}

test "a vessel is told its own gaps and mistakes every five minutes, until they're mended" {
  with_server(() => {
    sign_in("borealis")
    store_trip("whole")
    store(["FRAGMENT mismatched 1 1/1 COD=1", "DECLARE mismatched 1"])
    store(["FRAGMENT t1 2 2/3", "DECLARE t1 4", "FRAGMENT t2 1 1/1"])
    expect receive("aurora", 290s) == ""
    expect receive("aurora", 10s)
      == "CHECK mismatched mismatch COD=1/0\nRESEND t1 1 2:1,3 3-4\nRESEND t2 declaration"
    expect receive("borealis") == ""

    store([
      "FRAGMENT t1 1 1/1", "FRAGMENT t1 2 1/3", "FRAGMENT t1 3 1/1", "FRAGMENT t1 4 1/1",
      "DECLARE t2 1",
    ])
    expect receive("aurora", 5m) == "CHECK mismatched mismatch COD=1/0\nRESEND t1 2:3"
    store(["FRAGMENT t1 2 3/3", "CORRECT mismatched 1/1 HAUL 1"])
    expect receive("aurora", 6m) == ""
  })
}

test "each trip's CHECK follows its RESEND, and has the same sections as HELD" {
  with_server(() => {
    store(["DECLARE b 1 COD=1", "FRAGMENT b 2 1/1", "CORRECT b 1/1 STRIKE 1"])
    store(["DECLARE a 1", "FRAGMENT a 3 1/1", "DECLARE c 1"])
    expect send("aurora", "DECLARE b 2") == "ERR conflict"
    expect told_at_sign_in() == """
      RESEND a 1
      CHECK a surplus 3
      CHECK b surplus 2 struck 1 mismatch COD=0/1
      RESEND c 1
      """
  })
}

test "a vessel that signs in is asked for all its gaps, even if they take several pages" {
  with_server(() => {
    names = List.filled_by(101, i => "t{i.zero_pad(3)}")
    for name in names { store(["DECLARE {name} 2"]) }
    close("aurora")
    expect send("aurora", "VESSEL aurora-0123456789abcdef")
      == "OK aurora\n" + names.map(name => "RESEND {name} 1-2").join("\n")
  })
}

test "when two different copies of a fragment arrive at once, the one that's confirmed stands" {
  with_server(() => {
    sign_in_on("second link", "aurora")
    copies = [("aurora", "FRAGMENT t1 1 1/1 COD=5"), ("second link", "FRAGMENT t1 1 1/1 COD=6")]
    replies = simulate(only: [], () => tasks.map(copies, ((link, line)) => send(link, line)))
    expect replies.sorted() == ["ERR conflict", "OK stored"]

    store(["DECLARE t1 1 COD={if replies[0] == "OK stored" { 5 } else { 6 }}"])
    expect send("ann", "SHOW aurora t1").contains("aurora t1 ready conflicts 1")
  })
}
