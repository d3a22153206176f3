// Scripted vessels and desks use the real main, over a link that loses, repeats and reorders lines.
import fake_net
import random
import system { FakeDisk, FakeEnv }
import test_peers { Client, Step, with_peers }
import server/fakes
import ./scenes

const vessel_names = ["aurora", "borealis"]
const desk_names = ["ann", "bo"]
const trip_names = ["t1", "t2"]
const haul_count = 4
const part_count = 3

fn environment() -> FakeEnv {
  FakeEnv {
    vars: Map.of_pairs([
      ("VESSELS", scenes.vessel_tokens),
      ("VALIDATORS", scenes.validator_tokens),
    ]),
    arguments: ["--listen", "127.0.0.1:8090", "--resend-every", "10s"],
    trusts_arguments: true,
  }
}

with fake_net,
  Signal = fakes.FakeSignal { at_ms: 1h.ms() },
  Env = environment(),
  Fs, Disk, FileInfo, FileControl = FakeDisk.new()

// Every trip has the same records. The weights tell the parts apart, as 23 is haul 2's third part.
fn fragment_line(trip: Str, haul: Int, part: Int) -> Text {
  "FRAGMENT {trip} {haul} {part}/{part_count} COD={haul}{part}\n"
}

fn haul_lines(trip: Str, first: Int, last: Int) -> List<Text> {
  var lines = List<Text>()
  for haul in first..=last {
    for part in 1..=part_count { lines.push(fragment_line(trip, haul, part)) }
  }

  lines
}

fn declaration_line(trip: Str) -> Text { "DECLARE {trip} {haul_count} COD=324\n" }

const whole_log = """
  haul 1 COD=11 COD=12 COD=13
  haul 2 COD=21 COD=22 COD=23
  haul 3 COD=31 COD=32 COD=33
  haul 4 COD=41 COD=42 COD=43
  landed COD=324
  """

fn number(text: Str) -> Int { text.to_int() else panic("the server sent a bad gap") }

// Returns just the lines that one word of a RESEND asks for.
fn lines_for_gap(trip: Str, gap: Str) -> List<Text> {
  if gap == "declaration" { return [declaration_line(trip)] }
  if gap.cut(':') is (haul, some(parts)) {
    return parts.split(',').map(part => fragment_line(trip, number(haul), number(part)))
  }

  (first, last) = gap.cut('-')
  haul_lines(trip, number(first), number(last else first))
}

// A third of the lines are lost and a third arrive twice, all in any order.
fn over_the_link(lines: [Text], edit rng: random.Rng) -> List<Step> {
  var arriving = List<Text>()
  for line in lines { arriving.grow_by(rng.below(3), line) }
  rng.shuffle(edit arriving)
  arriving.map(line => test_peers.send(rng.below(300), line))
}

fn sign_in_steps(role: Str, name: Str) -> List<Step> {
  [
    Step { after_ms: 500, action: :dial(8090) },
    test_peers.send(10, "{role} {name}-0123456789abcdef\n"),
  ]
}

fn vessel_script(name: Str, edit rng: random.Rng) -> Client {
  var steps = sign_in_steps("VESSEL", name)
  for trip in trip_names {
    steps.append(
      over_the_link(haul_lines(trip, 1, haul_count) + [declaration_line(trip)], edit rng)
    )

    // The server can't ask about a trip that it's never heard of, so one line has to get through.
    steps.push(test_peers.send(10, fragment_line(trip, 1, 1)))
  }

  Client { name, steps }
}

fn desk_script(name: Str) -> Client {
  Client { name, steps: sign_in_steps("VALIDATOR", name) + [test_peers.send(10, "NEXT 3600\n")] }
}

test "vessels that resend only what they're asked for get every trip released, whole and once" (
  seed: u32,
) {
  var rng = random.new(seed), heard_by_desks = Map<Text, Text>(), errors = List<Text>()
  var clients = desk_names.map(name => desk_script(name))
  for name in vessel_names { clients.push(vessel_script(name, edit rng)) }

  outcome = with_peers(
    10m,
    [],
    clients,
    (event, received) => {
      var steps = List<Step>()
      while test_peers.read_line(edit received) is some(bytes) {
        line = bytes.utf8_lossy()
        words = line.words().list()
        match words {
          ["RESEND", trip, ..] => {
            steps.append(
              over_the_link(words[2..].flat_map(gap => lines_for_gap(trip, gap)), edit rng)
            )
          }
          ["ERR", ..] => errors.push(line)
          ["OK", _] => {}
          else => heard_by_desks.get_or_insert(event.peer, "").add("{line}\n")
        }

        if line.starts_with("landed") { steps.push(test_peers.send(10, "NEXT 3600\n")) }
      }

      steps
    },
    () => main(),
  )
  expect outcome.unfinished_steps.is_empty() and errors.is_empty()

  // The desks take turns, since each goes to the back of the line.
  for desk in desk_names {
    expect heard_by_desks[desk].count(" released {desk}\n{whole_log}\n") == 2
  }

  heard = heard_by_desks.values().join("")
  for vessel in vessel_names {
    for trip in trip_names { expect heard.count("{vessel} {trip} released") == 1 }
  }
}
