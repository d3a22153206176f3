// Checks the exit codes of a second server that can't start, and that the first is unharmed.
import net
import settings
import ./helpers/clients { expect_reply }
import ./helpers/servers { expect_failed_start, start_server, stop_server }

fn main() {
  port = settings.port("PORT") else panic("PORT isn't set")
  other_port = net.Port(Int(port) + 1)
  server = start_server(port, folder: "first")
  expect_failed_start(3, other_port, "first")
  expect_failed_start(1, port, "second")
  expect_failed_start(2, other_port, "second", ["--resend-every", "500ms"])
  expect_reply(port, "ann", "NEXT", [])
  stop_server(server)
}
