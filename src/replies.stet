// Writes the lines that the server sends. README.md describes them.
import error
import server/listener { EndReason }
import ./haul_log { HaulLog }
import ./records { Catch, Correction, Declaration, Fragment, HaulNumber, Message, Receipt }
import ./status { Gap, Report, Status }

pub const bad_request = "ERR bad\n"
pub const denied = "ERR denied\n"
pub const none_ready = "OK 0\n"
pub const over_quota = "ERR quota\n"
pub const unknown_trip = "ERR unknown\n"
pub const try_later = "ERR later\n"

const piece_size = 4096

pub fn failure(cause: error.Error) -> Text {
  if cause.had_no_effect() { try_later } else { "ERR unconfirmed\n" }
}

pub table receipt(outcome: Receipt) -> Str {
  :stored       => "OK stored\n"
  :repeated     => "OK repeated\n"
  :conflicting  => "ERR conflict\n"
  :withdrawn(_) => "ERR withdrawn\n"
}

// Sends what `compose` writes, a piece at a time. One line can have hundreds of kilobytes, and
// there may be no memory for its text.
fn send_in_pieces(
  edit connection: listener.Connection,
  compose: fn(fn(Str) fails EndReason) fails EndReason,
) {
  var unsent = ""
  compose(text => {
    unsent.add(text)
    if unsent.size >= piece_size {
      connection.send(replace(edit unsent, ""))
      connection.flush()  // or the pieces would pile up while more requests are waiting
    }
  })

  connection.send(unsent)
}

pub fn send_page(edit connection: listener.Connection, trips: [Status]) {
  send_in_pieces(edit connection, write => {
    write("OK {trips.size}\n")
    for trip in trips { write_status(trip, write) }
  })
}

pub fn send_report(edit connection: listener.Connection, trip: Report) {
  var log_size = 0
  if trip.log is some(log) {
    each_log_line(log, _ => { log_size += 1 })
  }

  send_in_pieces(edit connection, write => {
    write("OK {1 + log_size + trip.conflicts.size}\n")
    write_status(trip.status, write)
    if trip.log is some(log) { each_log_line(log, words => write(words())) }
    for message in trip.conflicts { write("conflict {describe(message)}\n") }
  })
}

pub fn send_reminders(edit connection: listener.Connection, trips: [Status]) {
  send_in_pieces(edit connection, write => {
    for trip in trips { write_reminders(trip, write) }
  })
}

// Calls `line` for each line of the log, with a function that words it. So the same code counts the
// lines and writes them, and the count never has to build their text.
fn each_log_line<E>(log: HaulLog, line: fn(fn() -> Text) fails E) {
  for haul in log.hauls {
    line(() => "haul {haul.number}{catch_words(haul.record.catches())}\n")
  }

  line(() => "landed{catch_words(log.declaration.landed)}\n")

  for haul in log.replaced_hauls {
    for index, part in haul.original.parts {
      if part is none { continue }
      line(() => "replaced {describe_fragment(haul.original.fragment(haul.number, index + 1))}\n")
    }
  }

  if log.replaced_declaration is some(original) {
    line(() => "replaced {describe_declaration(original)}\n")
  }

  for slot in log.corrections.slots {
    if slot is some(correction) { line(() => "{describe_correction(correction)}\n") }
  }
}

// What a vessel is told about a held trip: the gaps to resend, and then what it has to correct.
fn write_reminders<E>(trip: Status, write: fn(Str) fails E) {
  if not trip.gaps.is_empty() {
    write("RESEND {trip.id.trip}")
    write_gaps(trip.gaps, write)
    write("\n")
  }

  if trip.surplus.size + trip.struck.size + trip.mismatches.size() > 0 {
    write("CHECK {trip.id.trip}")
    write_mistakes(trip, write)
    write("\n")
  }
}

pub fn describe(message: Message) -> Text {
  match message {
    :fragment(sent) => describe_fragment(sent)
    :declaration(sent) => describe_declaration(sent)
    :correction(sent) => describe_correction(sent)
    :withdrawal => "withdrawal"
  }
}

fn describe_fragment(sent: Fragment) -> Text {
  "fragment {sent.haul} {sent.part}/{sent.part_count}{catch_words(sent.catches)}"
}

fn describe_declaration(sent: Declaration) -> Text {
  "declaration {sent.last_haul}{catch_words(sent.landed)}"
}

fn describe_correction(sent: Correction) -> Text {
  change = match sent.change {
    :haul(number, catches) => "haul {number}{catch_words(catches)}"
    :strike(number) => "strike {number}"
    :declaration(declared) => describe_declaration(declared)
  }

  "correction {sent.number}/{sent.end} {change}"
}

fn catch_words(catches: [Catch]) -> Text {
  var words = ""
  for entry in catches { words.add(" {entry.species}={entry.kilograms}") }
  words
}

fn write_status<E>(trip: Status, write: fn(Str) fails E) {
  stage = match trip.stage {
    :held => "held"
    :ready => "ready"
    :released(validator) => "released {validator}"
    :withdrawn => "withdrawn"
  }

  write("{trip.id.vessel} {trip.id.trip} {stage}")
  if not trip.gaps.is_empty() { write(" missing") }
  write_gaps(trip.gaps, write)
  write_mistakes(trip, write)
  write(counted("corrections", trip.correction_count))
  write(counted("conflicts", trip.conflict_count))
  write("\n")
}

fn write_gaps<E>(gaps: [Gap], write: fn(Str) fails E) {
  for gap in gaps { write(" {gap_word(gap)}") }
}

// The sections of a trip's line that point to a mistake, and not to a lost line.
fn write_mistakes<E>(trip: Status, write: fn(Str) fails E) {
  write_hauls("surplus", trip.surplus, write)
  write_hauls("struck", trip.struck, write)
  if trip.mismatches.size() > 0 { write(" mismatch") }
  for index in 0..trip.mismatches.size() {
    each = trip.mismatches.at(index)
    write(" {each.species}={each.caught}/{each.declared}")
  }
}

fn counted(label: Str, count: Size) -> Text {
  if count > 0 { " {label} {count}" } else { "" }
}

fn write_hauls<E>(label: Str, numbers: [HaulNumber], write: fn(Str) fails E) {
  if not numbers.is_empty() { write(" {label}") }
  for number in numbers { write(" {number}") }
}

fn gap_word(gap: Gap) -> Text {
  match gap {
    :hauls(first, last) => if first == last { "{first}" } else { "{first}-{last}" }
    :parts(haul, begun) => "{haul}:{begun.missing_parts().map(part => "{part}").join(",")}"
    :declaration => "declaration"
    :corrections(arrived) => "correction:{arrived.missing().map(number => "{number}").join(",")}"
  }
}
