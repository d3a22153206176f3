import server/scenarios { close, write_bytes, write_bytes_until }
import ./scenes { restart_either_way, send, sign_in, store, with_server }

with scenarios

test "the first copy of a fragment stands, and one that differs is a conflict" {
  with_server(() => {
    expect send("aurora", "FRAGMENT t1 3 2/2 COD=5 HAD=7") == "OK stored"
    expect send("aurora", "FRAGMENT t1 3 2/2 HAD=7 COD=5") == "OK repeated"
    expect send("aurora", "FRAGMENT t1 3 2/2 COD=6 HAD=7") == "ERR conflict"
    expect send("aurora", "FRAGMENT t1 3 1/3 COD=1") == "ERR conflict"
    expect send("aurora", "FRAGMENT t1 3 1/2 COD=1") == "OK stored"
    expect send("aurora", "FRAGMENT t1 3 2/2 COD=5 HAD=7") == "OK repeated"
    expect send("aurora", "FRAGMENT t2 3 2/2 COD=6") == "OK stored"
  })
}

test "a confirmed fragment survives a restart" {
  with_server(() => {
    expect send("aurora", "FRAGMENT t1 3 2/2 COD=5") == "OK stored"
    restart_either_way()
    expect send("aurora", "FRAGMENT t1 3 2/2 COD=5") == "OK repeated"
    expect send("aurora", "FRAGMENT t1 3 1/2") == "OK stored"
  })
}

test "a line that's garbled, too long or cut off stores nothing" {
  with_server(() => {
    expect send("aurora", "FRAGMENT t1 1 1/1 COD=1?0") == "ERR bad"
    expect send("aurora", "FRAGMENT t1 1 1/1 COD=1{" ".repeat(5000)}") == "ERR bad"

    sign_in("aurora")
    _ = write_bytes("aurora", "FRAGMENT t1 1 1/1 COD=12", 1s)
    close("aurora")

    sign_in("aurora")
    expect send("aurora", "FRAGMENT t1 1 1/1 COD=120") == "OK stored"
  })
}

test "a vessel with a thousand held trips has to finish one before it starts another" {
  with_server(() => {
    store(["DECLARE - 1"])  // The name that sorts first counts too.
    lines = List.filled_by(999, i => "DECLARE t{i} 1\n")
    expected = "OK stored\n".repeat(999)
    replies =
      write_bytes_until("aurora", lines.join(""), 60s, sofar => sofar.bytes().size >= expected.size)
    expect replies.bytes() == expected
    expect send("aurora", "DECLARE extra 1") == "ERR quota"

    sign_in("borealis")
    expect send("borealis", "DECLARE extra 1") == "OK stored"
    store(["FRAGMENT - 1 1/1", "DECLARE extra 1"])
  })
}
