// Starts and stops the built server, which `stet test --scripts` names in PROGRAM.
import exec
import io
import net

const start_log: Path = "start.log"

const vessels: Setting = "aurora:aurora-0123456789abcdef,borealis:borealis-0123456789abcdef"
const validators: Setting = "ann:ann-0123456789abcdef,bo:bo-0123456789abcdef"

pub fn start_server(
  port: net.Port,
  memory_limit: Setting? = none,
  folder: Str = "data",
) -> exec.Child {
  server = launch(port, memory_limit, folder, :inherit)
  if not says_listening(server) { panic("the server didn't start") }
  server
}

// Returns none if the server doesn't listen. It then has to say why, and exit with a failure.
pub fn start_if_it_fits(port: net.Port, memory_limit: Setting, folder: Str) -> exec.Child? {
  server = launch(port, memory_limit, folder, :file(start_log, :truncate))
  if says_listening(server) { return server }

  if exec.wait_for_end(server) is not :exited(1) { panic("the server didn't exit with 1") }
  if not io.read(start_log).contains("too little memory") { panic("the server didn't say why") }
  none
}

// Starts a server that has to exit with that code, and never listen.
pub fn expect_failed_start(code: Int, port: net.Port, folder: Str, options: [Text] = []) {
  server = launch(port, none, folder, :inherit, options)
  if says_listening(server) { panic("the server listened") }
  if exec.wait_for_end(server) != :exited(code) { panic("the server didn't exit with {code}") }
}

fn says_listening(server: exec.Child) -> Bool { Exec.stream(server, :output)?.next() is not none }

fn launch(
  port: net.Port,
  memory_limit: Setting?,
  folder: Str,
  take log: exec.Stdio,
  options: [Text] = [],
) -> exec.Child {
  program = Env.get("PROGRAM") else panic("PROGRAM isn't set")
  words: List<Text> = ["--listen", "127.0.0.1:{port}", "--data", folder]
  command = exec.any_program(program, words + options)
  var variables: List<exec.EnvVar> = [
    exec.EnvVar { name: "VESSELS", value: vessels },
    exec.EnvVar { name: "VALIDATORS", value: validators },
  ]
  if memory_limit is some(value) { variables.push(exec.EnvVar { name: "STET_MEMORY", value }) }

  :started(server) = exec.start(command, exec.Start {
    output: :pipe,
    error: log,
    settings: variables,
  }) else panic("the server didn't start")

  server
}

pub fn stop_server(server: exec.Child) {
  if exec.stop(server, :term, 30s) is not :exited(0) { panic("the server didn't stop cleanly") }
}
