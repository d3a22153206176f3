// These tests run the real main on a simulated network, disk and clock.
import server/scenarios { power_loss, send_sigterm, start, write_bytes }

with scenarios

fn with_server(scenario: fn()) {
  scenarios.run(main, settings: ["--listen", "127.0.0.1:8090"], scenario)
}

// Sends a line on the named connection, which stays open. Returns the reply, which is empty if
// there wasn't one.
fn send(connection: Str, line: Str) -> Text {
  write_bytes(connection, "{line}\n", 2s).bytes().utf8_lossy().trim_end()
}

test "the first copy of a fragment stands, and one that differs is a conflict" {
  with_server(() => {
    expect send("aurora", "FRAGMENT t1 3 2/2 COD=5 HAD=7") == "OK stored"
    expect send("aurora", "FRAGMENT t1 3 2/2 HAD=7 COD=5") == "OK repeated"
    expect send("aurora", "FRAGMENT t1 3 2/2 COD=6 HAD=7") == "ERR conflict"
    expect send("aurora", "FRAGMENT t1 3 1/3 COD=1") == "ERR conflict"
    expect send("aurora", "FRAGMENT t1 3 1/2 COD=1") == "OK stored"
    expect send("aurora", "FRAGMENT t1 3 2/2 COD=5 HAD=7") == "OK repeated"
    expect send("aurora", "FRAGMENT t2 3 2/2 COD=6") == "OK stored"
  })
}

// After a power failure the server loads its log, and after a clean stop it loads a snapshot.
fn restart_either_way() {
  if each(true, false) { power_loss() } else { send_sigterm() }
  start([])
}

test "a confirmed fragment survives a restart" {
  with_server(() => {
    expect send("before", "FRAGMENT t1 3 2/2 COD=5") == "OK stored"
    restart_either_way()
    expect send("after", "FRAGMENT t1 3 2/2 COD=5") == "OK repeated"
    expect send("after", "FRAGMENT t1 3 1/2") == "OK stored"
  })
}
