// Signs each connection in, and then hands it to the code for its role.
import net
import tasks
import server/listener
import ./accounts { Accounts }
import ./desks
import ./engine
import ./memory
import ./replies
import ./requests { max_line_size }
import ./vessels

pub const options: listener.Options = listener.Options {
  read_timeout: 60s,
  memory_per_connection: memory.share_per_connection,  // This makes four connections for each MB.
  shutdown_timeout: 4s,
  limits: tasks.Limits { cpu: :per_slice(10s), memory: 128 << 20 },
}

pub fn handle_connection(
  edit connection: listener.Connection,
  known: Accounts,
  resend_every: Duration,
) {
  // The engine is only reached in the role and the name that the client signed in with.
  claim before vessels.serve(_, vessel, _) {
    any Accounts.sign_in(_, _, role, _) returned :valid(owner) {
      role is :vessel and owner == vessel
    }
  }

  claim before desks.serve(_, validator) {
    any Accounts.sign_in(_, _, role, _) returned :valid(owner) {
      role is :validator and owner == validator
    }
  }

  claim never uses engine.Engine except [vessels.serve, desks.serve]

  connection.mark_idle()
  line = connection.read_line(max_line_size)
  sign_in = requests.parse_sign_in(line) else return connection.send(replies.bad_request)
  name = match known.sign_in(connection.socket, sign_in.role, sign_in.token) {
    :valid(owner) => owner
    :invalid => return connection.send(replies.denied)
    :try_later => return connection.send(replies.try_later)
  }

  // Hours may pass between hauls, or while a trip is checked. TCP keepalive drops a dead client.
  connection.idle_timeout = forever
  connection.send("OK {name}\n")
  connection.flush()
  match sign_in.role {
    :vessel => vessels.serve(edit connection, name, resend_every)
    :validator => desks.serve(edit connection, name)
  }
}

pub fn send_goodbye(socket: net.Conn, reason: listener.EndReason) {
  match reason {
    :full => _ = Net.write(socket, replies.try_later)
    :too_long => _ = Net.write(socket, replies.bad_request)
    :draining | :idle | :stopped(_) | :closed | :aborted => {}
  }
}
