// Fills the built server's memory with trips of drawn shapes, whose lines come in any order, and
// checks that a restart brings it back in about the same memory.
import exec
import net
import random { Rng }
import settings
import ./helpers/clients { expect_reply, expect_room_for, fill_memory, store_trips }
import ./helpers/servers { start_server, stop_server }
import ./helpers/trips { catches }

const server_count = 20

// ## Drawing a trip, whose name is left as @

// Most numbers are small, so that lines meet each other. The rest may be anything up to the limit.
fn draw_number(edit rng: Rng, highest: Int) -> Int {
  rng.between(1, if rng.chance(0.5) { min(highest, 3) } else { highest })
}

fn draw_catches(edit rng: Rng, most: Int) -> Text {
  catches(rng.below(3) * 20, draw_number(edit rng, most + 1) - 1, rng.below(3))
}

fn draw_line(edit rng: Rng, kind: Int, highest_haul: Int) -> Text {
  haul = draw_number(edit rng, highest_haul)
  parts = draw_number(edit rng, 20)
  end = draw_number(edit rng, 100)
  correct = "CORRECT @ {rng.between(1, end)}/{end}"
  match kind {
    0 => "FRAGMENT @ {haul} 1/1"
    1 => "FRAGMENT @ {haul} {rng.between(1, parts)}/{parts}{draw_catches(edit rng, 20)}"
    2 => "DECLARE @ {haul}{draw_catches(edit rng, 200)}"
    3 => "{correct} HAUL {haul}{draw_catches(edit rng, 200)}"
    4 => "{correct} DECLARATION {haul}{draw_catches(edit rng, 200)}"
    else => "{correct} STRIKE {haul}"
  }
}

// A trip has only some kinds of line, so that one kind's cost isn't lost among the others'. It's
// withdrawn, so that the quota doesn't stop its copies from filling the memory.
fn draw_trip(edit rng: Rng) -> List<Text> {
  kinds = List.filled_by(rng.between(1, 3), _ => rng.below(6))
  highest_haul = if rng.chance(0.7) { 60 } else { 1000 }
  count = draw_number(edit rng, 30)
  List.filled_by(count, _ => draw_line(edit rng, kinds[rng.below(kinds.size)], highest_haul))
    + ["WITHDRAW @"]
}

// ## Restarting

fn check_restarts<E>(port: net.Port, folder: Str, fill: fn() fails E) {
  full = start_server(port, "32M", folder)
  fill()
  _ = exec.stop(full, :kill, 10s)

  from_log = start_server(port, "32M", folder)
  expect_reply(port, "bo", "MINE", [])
  stop_server(from_log)

  from_snapshot = start_server(port, "32M", folder)
  expect_reply(port, "bo", "MINE", [])
  stop_server(from_snapshot)

  // If the trips took a sixteenth more than before, they'd fill this too.
  larger = start_server(port, "34M", folder)
  expect_room_for(port, "new")
  stop_server(larger)
}

fn main() {
  port = settings.port("PORT") else panic("PORT isn't set")
  for seed in 0..server_count {
    var rng = random.new(seed)
    lines = draw_trip(edit rng)
    Log.line("seed {seed}: {lines.map(line => line.first_bytes(40)).join("; ")}")
    check_restarts(port, "drawn{seed}", () => {
      fill_memory(port, trip => lines.map(line => line.replace("@", trip)))
    })
  }

  // A snapshot also changes the order of the trips. Here it loads many small ones first, though
  // they came after the large ones.
  for large_count in 1100..=1500 by 50 {
    Log.line("small trips after {large_count} large ones")
    check_restarts(port, "mixed{large_count}", () => {
      store_trips(port, large_count, trip => [
        "FRAGMENT {trip} 1 1/1",
        "DECLARE {trip} 1{catches(0, 200, 0)}",
      ])
      fill_memory(port, trip => ["WITHDRAW {trip}"])
    })
  }
}
