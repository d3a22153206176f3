import server/scenarios
import ./scenes { restart_either_way, send, sign_in, store, with_server }

with scenarios

test "HELD lists every vessel's trips that aren't ready, in order" {
  with_server(() => {
    expect send("ann", "HELD") == "OK 0"
    sign_in("borealis")
    expect send("borealis", "DECLARE a 2") == "OK stored"
    store([
      "FRAGMENT t3 1 1/1",
      "FRAGMENT t2 1 1/1",
      "DECLARE t2 1",
      "FRAGMENT t1 1 1/1 COD=1",
      "DECLARE t1 1",
    ])

    restart_either_way()
    expect send("ann", "HELD") == """
      OK 3
      aurora t1 held mismatch COD=1/0
      aurora t3 held missing declaration
      borealis a held missing 1-2
      """
    expect send("ann", "HELD aurora t3") == "OK 1\nborealis a held missing 1-2"
    expect send("ann", "HELD borealis a") == "OK 0"
  })
}

test "pages are limited in trips and in detail, and together they list each trip once" {
  (begun_hauls, page_sizes) = each((1, "100 10"), (40, "25 25 25 25 10"))
  ids = List.filled_by(110, i => TripId { vessel: "aurora", trip: "t{i.zero_pad(3)}" })
  var state = Gate.new()
  for id in ids {
    _ = state.receive(id, :declaration(records.Declaration { last_haul: begun_hauls, landed: [] }))
    for number in 1..=begun_hauls {
      _ = state.receive(id, :fragment(records.Fragment {
        haul: number,
        part: 1,
        part_count: 2,
        catches: [],
      }))
    }
  }

  var listed = List<TripId>(), sizes = List<Text>()
  loop {
    page = held_page(state, listed.last())
    if page.is_empty() { break }
    sizes.push("{page.size}")
    listed.append(page.map(entry => entry.id))
  }

  expect listed == ids and sizes.join(" ") == page_sizes
}
