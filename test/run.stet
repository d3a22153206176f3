// Checks the built server for what a simulation can't show: real sockets, a real kill, the largest
// trip and many clients. It runs in an empty folder, with PROGRAM and a free PORT set.
import exec
import net
import settings
import tasks
import ./helpers/clients { expect_line, read_line, store, with_client }
import ./helpers/servers { start_server, stop_server }
import ./helpers/trips {
  expect_corrected_trip, expect_largest_trip, send_corrected_trip, send_largest_trip,
}

const desk_count = 100

fn wait_for_trip(port: net.Port) -> Text {
  var status = ""
  with_client(port, "ann", desk => {
    desk.send("NEXT 100\n")
    expect_line(edit desk, "OK 3")
    status = read_line(edit desk)
  })

  status
}

fn check_many_desks(port: net.Port) {
  (statuses, _) = tasks.all(
    () => tasks.map_index(desk_count, _ => wait_for_trip(port)),
    () => with_client(port, "aurora", vessel => {
      for i in 0..desk_count {
        store(edit vessel, ["FRAGMENT t{i} 1 1/1", "DECLARE t{i} 1"])
      }
    }),
  )
  if Set.of(statuses).size != desk_count { panic("a trip was released twice") }
}

fn expect_withdrawn_trip(port: net.Port) {
  with_client(port, "aurora", vessel => {
    vessel.send("FRAGMENT mistyped 1000 20/20\nWITHDRAW mistyped\n")
    for line in ["ERR withdrawn", "OK repeated"] { expect_line(edit vessel, line) }
  })

  with_client(port, "ann", desk => {
    desk.send("SHOW aurora mistyped\nNEXT\n")
    for line in ["OK 1", "aurora mistyped withdrawn", "OK 0"] { expect_line(edit desk, line) }
  })
}

fn main() {
  port = settings.port("PORT") else panic("PORT isn't set")

  first = start_server(port)
  with_client(port, "aurora", vessel => {
    send_largest_trip(edit vessel)
    send_largest_trip(edit vessel, "mistyped")
    send_corrected_trip(edit vessel, 1000)
    store(edit vessel, ["WITHDRAW mistyped"])
  })

  _ = exec.stop(first, :kill, 10s)

  second = start_server(port)
  with_client(port, "ann", desk => {
    expect_largest_trip(edit desk, "NEXT")
    expect_corrected_trip(edit desk, "NEXT", 1000)
  })

  expect_withdrawn_trip(port)
  check_many_desks(port)
  stop_server(second)

  third = start_server(port)
  with_client(port, "ann", desk => {
    expect_largest_trip(edit desk, "SHOW aurora large")
    expect_corrected_trip(edit desk, "SHOW aurora mended", 1000)
  })

  expect_withdrawn_trip(port)
  stop_server(third)
}
