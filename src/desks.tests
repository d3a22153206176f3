import tasks
import server/scenarios
import ./scenes {
  reconnect, release_of, restart_either_way, send, sign_in, store, store_trip, with_server,
}

with scenarios

test "a trip is released with its hauls in order, however they arrived" {
  with_server(() => {
    store([
      "FRAGMENT t1 3 1/1",
      "FRAGMENT t1 1 2/2 HAD=30 COD=20",
      "DECLARE t1 3 COD=200 HAD=30",
      "FRAGMENT t1 2 1/1 COD=80",
    ])
    expect send("ann", "NEXT") == "OK 0"
    store(["FRAGMENT t1 1 1/2 COD=100"])
    expect send("ann", "NEXT") == """
      OK 5
      aurora t1 released ann
      haul 1 COD=100 COD=20 HAD=30
      haul 2 COD=80
      haul 3
      landed COD=200 HAD=30
      """
  })
}

test "trips go out in the order they became ready, even across a restart" {
  with_server(() => {
    store(["DECLARE t1 1 COD=5"])
    for trip in ["t4", "t3", "t2"] { store_trip(trip) }
    store(["FRAGMENT t1 1 1/1 COD=5"])
    expect send("ann", "NEXT") == release_of("t4", "ann")

    restart_either_way()
    for trip in ["t3", "t2", "t1"] { expect send("ann", "NEXT") == release_of(trip, "ann") }
    expect send("ann", "NEXT") == "OK 0"
  })
}

test "a released trip can't be changed, or released again by sending it again" {
  with_server(() => {
    store_trip("t1")
    expect send("ann", "NEXT") == release_of("t1", "ann")
    expect send("aurora", "FRAGMENT t1 2 1/1 COD=1") == "ERR conflict"

    restart_either_way()
    expect send("aurora", "FRAGMENT t1 1 1/1 COD=5") == "OK repeated"
    expect send("aurora", "DECLARE t1 1 COD=5") == "OK repeated"
    expect send("ann", "NEXT") == "OK 0"
    expect send("ann", "SHOW aurora t1") == """
      OK 4
      aurora t1 released ann conflicts 1
      haul 1 COD=5
      landed COD=5
      conflict fragment 2 1/1 COD=1
      """
  })
}

test "a surplus haul takes a ready trip out of the queue" {
  with_server(() => {
    for trip in ["t1", "t2"] { store_trip(trip) }
    store(["FRAGMENT t1 2 1/1"])
    expect send("ann", "NEXT") == release_of("t2", "ann")
    expect send("ann", "NEXT") == "OK 0"
    expect send("ann", "HELD") == "OK 1\naurora t1 held surplus 2"
  })
}

test "only the validator who got a trip can read its log, and neither role can do the other's job" {
  with_server(() => {
    sign_in("bo")
    store_trip("t1")
    expect send("aurora", "NEXT") == "ERR bad"
    expect send("ann", "DECLARE t2 1") == "ERR bad"
    expect send("ann", "SHOW aurora t1") == "OK 1\naurora t1 ready"
    expect send("ann", "NEXT") == release_of("t1", "ann")
    expect send("bo", "SHOW aurora t1") == "OK 1\naurora t1 released ann"
  })
}

test "when three validators ask at once for two trips, each trip goes to one of them" {
  with_server(() => {
    for name in ["bo", "cy"] { sign_in(name) }
    for trip in ["t1", "t2"] { store_trip(trip) }
    replies = simulate(only: [], () => tasks.map(["ann", "bo", "cy"], name => send(name, "NEXT")))
    for text in ["aurora t1", "aurora t2", "OK 0"] {
      expect replies.count(reply => reply.contains(text)) == 1
    }
  })
}

test "MINE lists a validator's own trips in the order of release" {
  with_server(() => {
    sign_in("bo")
    for trip in ["t3", "t2", "t1"] { store_trip(trip) }
    for name in ["ann", "bo", "ann"] { _ = send(name, "NEXT") }

    restart_either_way()
    expect send("ann", "MINE") == "OK 2\naurora t3 released ann\naurora t1 released ann"
    expect send("ann", "MINE 1") == "OK 1\naurora t1 released ann"
    expect send("ann", "MINE {each(2, 3)}") == "OK 0"
    expect send("ann", "SHOW aurora t3") == release_of("t3", "ann")
  })
}

// Each run has a different fault inside `simulate`: a crash, a power loss, a full disk or a failed
// sync, at each write and sync in turn.
test "whatever fails, a trip ends up with exactly one validator, who can find it" {
  with_server(() => {
    sign_in("bo")
    store(["FRAGMENT t1 1 1/1 COD=5"])
    names = ["ann", "bo"]
    (confirmation, replies) = simulate(() => {
      tasks.all(
        () => send("aurora", "DECLARE t1 1 COD=5"),
        () => tasks.map(names, name => send(name, "NEXT 1")),
      )
    })

    for name in ["aurora", "ann", "bo"] { reconnect(name) }
    retry = send("aurora", "DECLARE t1 1 COD=5")
    expect retry == "OK repeated" or (retry == "OK stored" and confirmation != "OK stored")
    sign_in("cy")
    _ = send("cy", "NEXT")

    owners = ["ann", "bo", "cy"].filter(name => send(name, "MINE") != "OK 0")
    expect owners.size == 1
    expect send(owners[0], "SHOW aurora t1") == release_of("t1", owners[0])
    for index, reply in replies {
      if reply.contains("released") { expect names[index] == owners[0] }
      if reply is "OK 0" | "ERR later" { expect names[index] != owners[0] }
    }
  })
}

test "MINE finds every release, even if they take several pages" {
  with_server(() => {
    trips = List.filled_by(101, i => "t{101 - i}")
    for trip in trips {
      store_trip(trip)
      expect send("ann", "NEXT") == release_of(trip, "ann")
    }

    lines = trips.map(trip => "\naurora {trip} released ann")
    expect send("ann", "MINE") == "OK 100{lines[..100].join("")}"
    expect send("ann", "MINE 100") == "OK 1{lines[100]}"
    expect send("ann", "MINE 101") == "OK 0"
  })
}
