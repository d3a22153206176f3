import tasks
import server/scenarios { checkpoint, close, set_disk_fault, wait, write_bytes }
import ./scenes {
  receive, release_of, restart_either_way, send, store, store_trip, told_at_sign_in, with_server,
}

with scenarios

test "a withdrawn trip only shows its conflicts, and its vessel is no longer reminded of it" {
  with_server(() => {
    store(["DECLARE t1 2 COD=1", "FRAGMENT t1 3 1/1", "CORRECT t1 1/1 STRIKE 1", "DECLARE t2 1"])
    expect send("aurora", "DECLARE t1 3") == "ERR conflict"
    expect told_at_sign_in() == "RESEND t1 2\nCHECK t1 surplus 3 struck 1\nRESEND t2 1"
    store(["WITHDRAW t1"])
    expect receive("aurora", 5m) == "RESEND t2 1"

    restart_either_way()
    expect told_at_sign_in() == "RESEND t2 1"
    expect send("ann", "HELD") == "OK 1\naurora t2 held missing 1"
    expect send("ann", "SHOW aurora t1")
      == "OK 2\naurora t1 withdrawn conflicts 1\nconflict declaration 3"
  })
}

test "a ready trip that's withdrawn leaves the queue for good, and the others keep their order" {
  with_server(() => {
    for trip in ["t4", "t3", "t2", "t1"] { store_trip(trip) }
    store(["WITHDRAW t3"])

    restart_either_way()
    expect send("aurora", "WITHDRAW t3") == "OK repeated"
    expect send("aurora", "DECLARE t3 1 COD=5") == "ERR withdrawn"
    for trip in ["t4", "t2", "t1"] { expect send("ann", "NEXT") == release_of(trip, "ann") }
    expect send("ann", "NEXT") == "OK 0"
  })
}

test "a released trip can't be withdrawn, and its validator sees the attempt" {
  with_server(() => {
    store_trip("t1")
    expect send("ann", "NEXT") == release_of("t1", "ann")
    expect send("aurora", "WITHDRAW t1") == "ERR conflict"

    restart_either_way()
    expect send("aurora", "WITHDRAW t1") == "ERR conflict"
    expect send("aurora", "DECLARE t1 1 COD=5") == "OK repeated"
    expect send("ann", "MINE") == "OK 1\naurora t1 released ann conflicts 1"
    expect send("ann", "SHOW aurora t1") == """
      OK 4
      aurora t1 released ann conflicts 1
      haul 1 COD=5
      landed COD=5
      conflict withdrawal
      """
  })
}

// ## Races

test "when a withdrawal races a release, just one of them is made" {
  with_server(() => {
    store_trip("t1")
    (receipt, log) = simulate(only: [], () => {
      tasks.all(() => send("aurora", "WITHDRAW t1"), () => send("ann", "NEXT"))
    })

    expect (receipt, log) == ("OK stored", "OK 0")
      or (receipt, log) == ("ERR conflict", release_of("t1", "ann"))
  })
}

// ## The server's log

// Has aurora send a line, and returns the reply and what the server logs meanwhile.
fn reply_and_log(line: Str) -> (Text, Text) {
  since = checkpoint()
  reply = send("aurora", line)
  (reply, since.log_lines().join("\n"))
}

test "a withdrawal is logged each time that it's confirmed, and one that's too late as a conflict" {
  with_server(() => {
    expect reply_and_log("WITHDRAW t1") == ("OK stored", "withdrawal of trip t1 of aurora")
    expect reply_and_log("WITHDRAW t1") == ("OK repeated", "withdrawal of trip t1 of aurora")

    store_trip("t2")
    expect send("ann", "NEXT") == release_of("t2", "ann")
    expect reply_and_log("WITHDRAW t2")
      == ("ERR conflict", "conflict in trip t2 of aurora: withdrawal")
  })
}

test "a withdrawal is logged even if its vessel hung up before it was saved" {
  with_server(() => {
    since = checkpoint()
    set_disk_fault(:slow(500ms))
    expect write_bytes("aurora", "WITHDRAW t1\n", 50ms).bytes() == ""
    close("aurora")
    wait(10s)
    expect since.was_logged("withdrawal of trip t1 of aurora")
  })
}

test "a late line is only logged if it disagrees with the withdrawn trip, which doesn't keep it" {
  with_server(() => {
    stored = ["FRAGMENT t1 1 1/2", "DECLARE t1 1", "CORRECT t1 1/1 STRIKE 2"]
    store(stored)
    store(["WITHDRAW t1"])

    restart_either_way()
    for line in stored[..] + ["FRAGMENT t1 1 2/2", "CORRECT t1 2/2 STRIKE 3"] {
      expect reply_and_log(line) == ("ERR withdrawn", "")
    }

    for (line, logged) in [
      ("FRAGMENT t1 1 1/2 COD=6", "fragment 1 1/2 COD=6"),
      ("DECLARE t1 2", "declaration 2"),
      ("CORRECT t1 1/1 STRIKE 1", "correction 1/1 strike 1"),
    ] {
      expect reply_and_log(line) == ("ERR withdrawn", "conflict in trip t1 of aurora: \"{logged}\"")
    }

    expect send("ann", "SHOW aurora t1") == "OK 1\naurora t1 withdrawn"
  })
}
