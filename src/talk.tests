import server/scenarios { wait, write_bytes }
import ./scenes { send, sign_in, with_server }

with scenarios

test "nothing is run for a client that hasn't signed in" {
  with_server(() => {
    (first_line, reply) = each(
      ("FRAGMENT t1 1 1/1 COD=5", "ERR bad\n"),
      ("VESSEL aurora-fedcba9876543210", "ERR denied\n"),
      ("VESSEL ann-0123456789abcdef", "ERR denied\n"),
      ("VALIDATOR aurora-0123456789abcdef", "ERR denied\n"),
    )
    answer = write_bytes("stranger", "{first_line}\nFRAGMENT t1 1 1/1 COD=5\n", 1s)
    expect answer.bytes() == reply and answer.is_closed()
    expect send("aurora", "FRAGMENT t1 1 1/1 COD=6") == "OK stored"
  })
}

test "two vessels can use the same name for a trip" {
  with_server(() => {
    sign_in("borealis")
    expect send("aurora", "FRAGMENT t1 1 1/1 COD=5") == "OK stored"
    expect send("borealis", "FRAGMENT t1 1 1/1 COD=6") == "OK stored"
  })
}

test "a client has a minute to sign in, and may then be silent for days" {
  with_server(() => {
    expect not write_bytes("stranger", "", 59s).is_closed()
    expect write_bytes("stranger", "", 2s).is_closed()

    wait(scenarios.day * 3)
    expect send("ann", "HELD") == "OK 0"
    expect send("aurora", "DECLARE t1 1") == "OK stored"
  })
}
