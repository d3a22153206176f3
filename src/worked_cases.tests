// Vessels correct trips, withdraw others, and then try the edges of the rules, all on the same
// server. These are the owner's cases, and each goes on from the one before.
import server/scenarios { checkpoint, send_sigterm, start, write_bytes }
import ./scenes {
  reconnect, restart_either_way, send, sign_in, store, store_at_once, told_at_sign_in,
  validator_tokens, with_server,
}

with scenarios

fn expect_only_held(line: Str) { expect send("ann", "HELD") == "OK 1\n{line}" }

// ## Corrections

fn declaration_is_1_kg_out() {
  store(["FRAGMENT t1 1 1/1 COD=120", "FRAGMENT t1 2 1/1 COD=80", "DECLARE t1 2 COD=201"])
  expect told_at_sign_in() == "CHECK t1 mismatch COD=200/201"
  store(["CORRECT t1 1/1 DECLARATION 2 COD=200"])
  expect send("aurora", "DECLARE t1 2 COD=201") == "OK repeated"
  expect send("ann", "NEXT") == """
    OK 6
    aurora t1 released ann corrections 1
    haul 1 COD=120
    haul 2 COD=80
    landed COD=200
    replaced declaration 2 COD=201
    correction 1/1 declaration 2 COD=200
    """
}

fn after_the_release() {
  expect send("aurora", "CORRECT t1 1/1 DECLARATION 2 COD=200") == "OK repeated"
  expect send("aurora", "CORRECT t1 2/2 HAUL 1 COD=119") == "ERR conflict"
  expect send("bo", "SHOW aurora t1") == """
    OK 2
    aurora t1 released ann corrections 1 conflicts 1
    conflict correction 2/2 haul 1 COD=119
    """
}

fn everything_out_of_order() {
  store(["CORRECT t2 2/2 HAUL 1 HAD=5 COD=40"])
  expect told_at_sign_in() == "RESEND t2 declaration correction:1"
  store(["DECLARE t2 1 COD=40 HAD=5", "FRAGMENT t2 1 2/2 COD=400"])
  expect_only_held("aurora t2 held missing correction:1 corrections 1")
  store(["CORRECT t2 1/2 HAUL 1 COD=44"])
  expect send("aurora", "CORRECT t2 1/3 HAUL 1 COD=44") == "ERR conflict"
  expect send("ann", "NEXT") == """
    OK 7
    aurora t2 released ann corrections 2 conflicts 1
    haul 1 COD=40 HAD=5
    landed COD=40 HAD=5
    replaced fragment 1 2/2 COD=400
    correction 1/2 haul 1 COD=44
    correction 2/2 haul 1 COD=40 HAD=5
    conflict correction 1/3 haul 1 COD=44
    """
}

fn haul_2_was_typed_as_20() {
  store(["FRAGMENT t3 1 1/1 COD=10", "FRAGMENT t3 20 1/1 COD=7", "DECLARE t3 2 COD=17"])
  expect told_at_sign_in() == "RESEND t3 2\nCHECK t3 surplus 20"
  store(["CORRECT t3 1/1 STRIKE 20", "FRAGMENT t3 2 1/1 COD=7"])
  expect send("aurora", "FRAGMENT t3 20 1/1 COD=7") == "OK repeated"
  expect send("bo", "NEXT") == """
    OK 6
    aurora t3 released bo corrections 1
    haul 1 COD=10
    haul 2 COD=7
    landed COD=17
    replaced fragment 20 1/1 COD=7
    correction 1/1 strike 20
    """
}

fn the_wrong_haul_is_struck() {
  store(["FRAGMENT t4 1 1/1 COD=9", "FRAGMENT t4 30 1/1 COD=1"])
  store(["CORRECT t4 1/1 STRIKE 1", "CORRECT t4 2/2 STRIKE 30"])
  expect_only_held("aurora t4 held missing declaration corrections 2")
  store(["DECLARE t4 1 COD=9"])
  expect told_at_sign_in() == "CHECK t4 struck 1 mismatch COD=0/9"
  expect send("aurora", "FRAGMENT t4 1 1/1 COD=9") == "OK repeated"
  expect send("ann", "NEXT") == "OK 0"
  store(["CORRECT t4 3/3 HAUL 1 COD=9"])
  expect send("ann", "SHOW aurora t4") == "OK 1\naurora t4 ready corrections 3"
}

fn the_queue_and_a_restart() {
  store(["FRAGMENT t5 1 1/1", "DECLARE t5 1", "FRAGMENT t6 1 1/1", "DECLARE t6 1"])
  store(["CORRECT t4 4/4 STRIKE 8", "CORRECT t5 1/2 HAUL 1 POK=0"])
  expect_only_held("aurora t5 held missing correction:2 corrections 1")
  store(["CORRECT t5 2/2 DECLARATION 1 POK=0"])

  restart_either_way()
  expect send("ann", "NEXT") == """
    OK 9
    aurora t4 released ann corrections 4
    haul 1 COD=9
    landed COD=9
    replaced fragment 1 1/1 COD=9
    replaced fragment 30 1/1 COD=1
    correction 1/1 strike 1
    correction 2/2 strike 30
    correction 3/3 haul 1 COD=9
    correction 4/4 strike 8
    """
  expect send("ann", "NEXT") == "OK 3\naurora t6 released ann\nhaul 1\nlanded"
  expect send("ann", "NEXT") == """
    OK 7
    aurora t5 released ann corrections 2
    haul 1 POK=0
    landed POK=0
    replaced fragment 1 1/1
    replaced declaration 1
    correction 1/2 haul 1 POK=0
    correction 2/2 declaration 1 POK=0
    """
}

fn correct_six_trips() {
  sign_in("bo")
  declaration_is_1_kg_out()
  after_the_release()
  everything_out_of_order()
  haul_2_was_typed_as_20()
  the_wrong_haul_is_struck()
  the_queue_and_a_restart()
}

test "a vessel hears what's wrong, and puts it right where the validator can see" {
  with_server(correct_six_trips)
}

// ## Withdrawals

const t80_withdrawn = "OK 1\naurora t80 withdrawn"
const t11_withdrawn = "OK 2\naurora t11 withdrawn conflicts 1\nconflict fragment 1 1/1 COD=6"

fn a_mistyped_name() {
  store(["FRAGMENT t80 2 1/1 COD=5"])
  expect_only_held("aurora t80 held missing 1 declaration")
  store(["WITHDRAW t80"])
  expect send("aurora", "WITHDRAW t80") == "OK repeated"
  expect send("ann", "HELD") == "OK 0"
  expect told_at_sign_in() == ""
  expect send("ann", "SHOW aurora t80") == t80_withdrawn
}

fn late_lines() {
  for line in [
    "FRAGMENT t80 2 1/1 COD=5",
    "FRAGMENT t80 2 1/1 COD=6",
    "FRAGMENT t80 1 1/1",
    "DECLARE t80 2 COD=5",
    "CORRECT t80 1/1 STRIKE 2",
  ] {
    expect send("aurora", line) == "ERR withdrawn"
  }

  expect send("ann", "SHOW aurora t80") == t80_withdrawn
  for request in ["HELD", "NEXT"] { expect send("ann", request) == "OK 0" }
}

fn the_queue() {
  for trip in ["t8", "t9", "t10"] { store(["FRAGMENT {trip} 1 1/1", "DECLARE {trip} 1"]) }
  store(["WITHDRAW t9"])
  for trip in ["t8", "t10"] {
    expect send("bo", "NEXT") == "OK 3\naurora {trip} released bo\nhaul 1\nlanded"
  }

  expect send("bo", "NEXT") == "OK 0"
}

fn a_trip_with_mistakes() {
  store(["FRAGMENT t11 1 1/1 COD=5", "CORRECT t11 1/1 DECLARATION 1 COD=7"])
  expect send("aurora", "FRAGMENT t11 1 1/1 COD=6") == "ERR conflict"
  expect told_at_sign_in() == "CHECK t11 mismatch COD=5/7"
  store(["WITHDRAW t11"])
  expect told_at_sign_in() == ""
  expect send("bo", "SHOW aurora t11") == t11_withdrawn
}

fn the_withdrawal_comes_first_and_a_restart() {
  sign_in("borealis")
  expect send("borealis", "FRAGMENT t12 1 1/1 HAD=3") == "OK stored"
  store(["WITHDRAW t12"])

  restart_either_way()
  for name in ["borealis", "bo"] { reconnect(name) }
  expect send("aurora", "FRAGMENT t12 1 1/1 HAD=3") == "ERR withdrawn"
  expect send("aurora", "WITHDRAW t12") == "OK repeated"
  expect send("bo", "SHOW aurora t11") == t11_withdrawn
  expect send("borealis", "DECLARE t12 1 HAD=3") == "OK stored"
  expect send("ann", "NEXT") == "OK 3\nborealis t12 released ann\nhaul 1 HAD=3\nlanded HAD=3"
}

fn the_quota() {
  store_at_once("borealis", List.filled_by(1000, i => "DECLARE q{i + 1} 1"))
  expect send("borealis", "DECLARE q1001 1") == "ERR quota"
  for line in ["WITHDRAW q1", "DECLARE q1001 1"] { expect send("borealis", line) == "OK stored" }
  expect send("borealis", "DECLARE q1002 1") == "ERR quota"
  expect send("borealis", "DECLARE q1 1") == "ERR withdrawn"
}

fn bad_lines() {
  for line in ["WITHDRAW", "WITHDRAW t13 1", "WITHDRAW t/13"] {
    expect send("aurora", line) == "ERR bad"
  }

  expect send("ann", "WITHDRAW t13") == "ERR bad"
  expect send("ann", "SHOW aurora t13") == "ERR unknown"
}

fn a_late_withdrawal_and_a_late_conflict() {
  expect send("aurora", "WITHDRAW t8") == "ERR conflict"
  expect send("aurora", "FRAGMENT t11 1 1/1 COD=9") == "ERR withdrawn"

  restart_either_way()
  reconnect("bo")
  expect send("bo", "SHOW aurora t8") == """
    OK 4
    aurora t8 released bo conflicts 1
    haul 1
    landed
    conflict withdrawal
    """
  expect send("bo", "SHOW aurora t11") == t11_withdrawn
}

fn withdraw_trips() {
  reconnect("bo")
  a_mistyped_name()
  late_lines()
  the_queue()
  a_trip_with_mistakes()
  the_withdrawal_comes_first_and_a_restart()
  the_quota()
  bad_lines()
  a_late_withdrawal_and_a_late_conflict()
}

test "a vessel is rid of the trips that it withdraws, and no other trip is affected" {
  with_server(() => {
    correct_six_trips()
    withdraw_trips()
  })
}

// ## The edges of the rules
// By now borealis has q2 to q1001 held, and no trip is ready.

fn a_page_after_a_trip_that_is_not_held() {
  lines = List.filled_by(1000, i => "\nborealis q{i + 2} held missing 1").sorted()
  expect lines[0].contains(" q10 ") and lines[99].contains(" q188 ")
  expect send("ann", "HELD borealis q1") == "OK 100{lines[..100].join("")}"
  expect send("ann", "HELD zulu a") == "OK 0"
  expect send("ann", "HELD borealis q997x")
    == "OK 2\nborealis q998 held missing 1\nborealis q999 held missing 1"
}

fn a_catch_of_zero() {
  store(["FRAGMENT t14 1 1/2 COD=0"])
  expect send("aurora", "FRAGMENT t14 1 1/2") == "ERR conflict"
  store(["FRAGMENT t14 1 2/2 HAD=4", "DECLARE t14 1 POK=0 HAD=4"])
  expect send("ann", "NEXT") == """
    OK 4
    aurora t14 released ann conflicts 1
    haul 1 COD=0 HAD=4
    landed HAD=4 POK=0
    conflict fragment 1 1/2
    """
}

fn the_form_of_a_line() {
  store(["FRAGMENT t15 01 01/01 COD=007\r"])
  expect send("aurora", "FRAGMENT\tt15  1 1/1 COD=7 ") == "OK repeated"
  expect send("aurora", "declare t15 1 COD=7") == "ERR bad"
  too_long = write_bytes("aurora", "DECLARE t15 1 COD=7".pad_end(4097) + "\n", 2s)
  expect too_long.bytes() == "ERR bad\n" and too_long.is_closed()
  reconnect("aurora")
  store(["DECLARE t15 1 COD=7".pad_end(4096)])
  expect send("ann", "NEXT") == "OK 3\naurora t15 released ann\nhaul 1 COD=7\nlanded COD=7"
}

fn over_the_quota() {
  reconnect("borealis")
  for line in ["FRAGMENT q2 1 1/1", "DECLARE q1002 1", "FRAGMENT q2 2 1/1"] {
    expect send("borealis", line) == "OK stored"
  }

  expect send("ann", "SHOW borealis q2") == "OK 1\nborealis q2 held surplus 2"
  expect send("borealis", "WITHDRAW q3") == "OK stored"
  expect send("borealis", "DECLARE q1003 1") == "ERR quota"
  for line in ["CORRECT q2 1/1 STRIKE 2", "DECLARE q1003 1"] {
    expect send("borealis", line) == "OK stored"
  }

  expect send("bo", "NEXT") == """
    OK 5
    borealis q2 released bo corrections 1
    haul 1
    landed
    replaced fragment 2 1/1
    correction 1/1 strike 2
    """
}

fn the_101st_conflict() {
  for last_haul in 2..=101 {
    expect send("aurora", "DECLARE t15 {last_haul}") == "ERR conflict"
  }

  since = checkpoint()
  expect send("aurora", "WITHDRAW t15") == "ERR conflict"
  expect since.was_logged("conflict in trip t15 of aurora: withdrawal")

  send_sigterm()
  start([])
  reconnect("bo")
  kept = List.filled_by(100, i => "\nconflict declaration {i + 2}").join("")
  expect send("bo", "SHOW aurora t15") == "OK 101\naurora t15 released ann conflicts 100{kept}"
}

fn a_renamed_validator() {
  send_sigterm()
  start(["VALIDATORS=anna:ann-0123456789abcdef"])
  expect send("anna", "VALIDATOR ann-0123456789abcdef") == "OK anna"
  expect send("anna", "MINE") == "OK 0"
  expect send("anna", "SHOW aurora t6") == "OK 1\naurora t6 released ann"

  send_sigterm()
  start(["VALIDATORS={validator_tokens}"])
  reconnect("ann")
  expect send("ann", "SHOW aurora t6") == "OK 3\naurora t6 released ann\nhaul 1\nlanded"
}

test "pages, lines, the quota, conflicts and names keep to their rules at the edges" {
  with_server(() => {
    correct_six_trips()
    withdraw_trips()
    a_page_after_a_trip_that_is_not_held()
    a_catch_of_zero()
    the_form_of_a_line()
    over_the_quota()
    the_101st_conflict()
    a_renamed_validator()
    expect send("ann", "NEXT") == "OK 0"
  })
}
