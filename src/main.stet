// VESSELS=name:token,… VALIDATORS=name:token,… haul-gate --listen HOST:PORT [--data FOLDER]
//   [--resend-every 5m]
//
// Reassembles the haul records that vessels send, and releases each complete trip to a validator.
import cli
import net
import system
import server/config
import server/listener
import server/state_machine
import ./accounts { Accounts }
import ./engine { Engine }
import ./memory
import ./talk
import ./waiting { WaitingLine }

type Interval = Duration where it >= 1s

data Options is cli.Cli {
  listen: net.Address,          // where vessels and validators connect
  data: cli.File?,              // the folder that holds the trips (data by default)
  resend_every: Interval = 5m,  // how often a connected vessel is told of its gaps and mistakes
}

fn run_listener(address: net.Address, known: Accounts, resend_every: Interval) {
  if not memory.has_room_to_serve() {
    fail config.exit_error(1, "there's too little memory for the saved trips, so raise STET_MEMORY")
  }

  has_listened = listener.serve(
    address.host,
    address.port,
    talk.options,
    port => Console.line("listening on {address.line_with_port(port)}"),
    connection => talk.handle_connection(edit connection, known, resend_every),
    talk.send_goodbye,
    background: waiting.watch_for_ready_trips,
  )
  if not has_listened { fail config.exit_error(1, "the server couldn't listen") }
}

// README.md lists the exit codes.
pub fn main() {
  system.private_file_modes()  // so that this machine's other users can't read what it saves
  options = cli.read<Options>("haul-gate")
  folder: Path = options.data?.path() else "data"
  known = accounts.from_env()
  with Engine = state_machine.new(), WaitingLine = waiting.new() {
    engine.run(folder, () => run_listener(options.listen, known, options.resend_every))
  }
}
