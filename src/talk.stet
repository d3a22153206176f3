// Handles one connection: it reads each line, parses it, and sends the reply.
import error
import net
import tasks
import server/listener
import ./engine
import ./requests { max_line_size }

pub const options: listener.Options = listener.Options {
  shutdown_timeout: 4s,
  limits: tasks.Limits { cpu: :per_slice(10s), memory: (1 << 20) + 16 * max_line_size },
}

pub fn handle_connection(edit connection: listener.Connection) {
  loop {
    connection.mark_idle()
    line = connection.read_line(max_line_size)
    sent = requests.parse_transmission(line) else return connection.send("ERR bad\n")
    reply = receive(sent) catch e { failure_reply(e) }
    connection.send(reply)
    connection.flush()  // The next request may wait for the disk.
  }
}

fn receive(sent: requests.Transmission) -> Text {
  match engine.receive(sent.trip, sent.fragment) {
    :stored => "OK stored\n"
    :repeated => "OK repeated\n"
    :conflicting => "ERR conflict\n"
  }
}

fn failure_reply(failure: error.Error) -> Text {
  if failure.had_no_effect() { "ERR later\n" } else { "ERR unconfirmed\n" }
}

pub fn send_goodbye(socket: net.Conn, reason: listener.EndReason) {
  match reason {
    :full => _ = Net.write(socket, "ERR later\n")
    :too_long => _ = Net.write(socket, "ERR bad\n")
    :draining | :idle | :stopped(_) | :closed | :aborted => {}
  }
}
