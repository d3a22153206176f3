// Writes the lines that the server sends. README.md describes them.
import error
import ./records { Catch, Change, Fragment, Message, Receipt }
import ./status { Gap, Report, Status }
import ./trip { HaulLog }

pub const bad_request = "ERR bad\n"
pub const denied = "ERR denied\n"
pub const none_ready = "OK 0\n"
pub const over_quota = "ERR quota\n"
pub const unknown_trip = "ERR unknown\n"
pub const try_later = "ERR later\n"

const check_piece_size = 4096  // A longer CHECK is sent in pieces, to save memory.

pub fn failure(cause: error.Error) -> Text {
  if cause.had_no_effect() { try_later } else { "ERR unconfirmed\n" }
}

pub table receipt(outcome: Receipt) -> Str {
  :stored       => "OK stored\n"
  :repeated     => "OK repeated\n"
  :conflicting  => "ERR conflict\n"
  :withdrawn(_) => "ERR withdrawn\n"
}

pub fn statuses(trips: [Status]) -> Text {
  var reply = "OK {trips.size}\n"
  for trip in trips { reply.add("{status_line(trip)}\n") }
  reply
}

// Goes a line at a time, since there may be no memory for the text of a whole log.
pub fn write_report<E>(trip: Report, write: fn(Str) fails E) {
  log_size = if trip.log is some(log) { line_count(log) } else { 0 }
  write("OK {1 + log_size + trip.conflicts.size}\n{status_line(trip.status)}\n")
  if trip.log is some(log) { write_log(log, write) }
  for message in trip.conflicts { write("conflict {describe(message)}\n") }
}

fn line_count(log: HaulLog) -> Int {
  fragments = log.replaced_hauls.sum(haul => haul.original.parts.count(part => part is not none))
  declarations = if log.replaced_declaration is none { 1 } else { 2 }
  log.hauls.size + fragments + declarations + log.corrections.count()
}

fn write_log<E>(log: HaulLog, write: fn(Str) fails E) {
  for haul in log.hauls {
    write("haul {haul.number}{catch_words(haul.record.catches())}\n")
  }

  write("landed{catch_words(log.declaration.landed)}\n")

  for haul in log.replaced_hauls {
    part_count = haul.original.parts.size
    for index, part in haul.original.parts {
      catches = part else continue
      fragment = Fragment { haul: haul.number, part: index + 1, part_count, catches }
      write("replaced {describe(:fragment(fragment))}\n")
    }
  }

  if log.replaced_declaration is some(original) {
    write("replaced {describe(:declaration(original))}\n")
  }

  for slot in log.corrections.slots {
    if slot is some(correction) { write("{describe(:correction(correction))}\n") }
  }
}

// What a vessel is told about a held trip: the gaps to resend, and then what it has to correct.
pub fn write_reminders<E>(trip: Status, write: fn(Str) fails E) {
  if not trip.gaps.is_empty() {
    write("RESEND {trip.id.trip} {trip.gaps.map(gap => gap_word(gap)).join(" ")}\n")
  }

  if trip.surplus.size + trip.struck.size + trip.mismatches.size == 0 { return }

  var unsent = "CHECK {trip.id.trip}"
  write_mistakes(trip, text => {
    unsent.add(text)
    if unsent.size >= check_piece_size { write(replace(edit unsent, "")) }
  })

  write("{unsent}\n")
}

pub fn describe(message: Message) -> Text {
  match message {
    :fragment(sent) =>
      "fragment {sent.haul} {sent.part}/{sent.part_count}{catch_words(sent.catches)}"
    :declaration(sent) => "declaration {sent.last_haul}{catch_words(sent.landed)}"
    :correction(sent) => "correction {sent.number}/{sent.end} {describe_change(sent.change)}"
    :withdrawal => "withdrawal"
  }
}

fn describe_change(change: Change) -> Text {
  match change {
    :haul(number, catches) => "haul {number}{catch_words(catches)}"
    :strike(number) => "strike {number}"
    :declaration(sent) => "declaration {sent.last_haul}{catch_words(sent.landed)}"
  }
}

fn catch_words(catches: [Catch]) -> Text {
  catches.map(entry => " {entry.species}={entry.kilograms}").join("")
}

fn status_line(trip: Status) -> Text {
  stage = match trip.stage {
    :held => "held"
    :ready => "ready"
    :released(validator) => "released {validator}"
    :withdrawn => "withdrawn"
  }

  var line = "{trip.id.vessel} {trip.id.trip} {stage}"
  line.add(section("missing", trip.gaps.map(gap => gap_word(gap))))
  write_mistakes(trip, text => line.add(text))
  line.add(counted("corrections", trip.correction_count))
  line.add(counted("conflicts", trip.conflict_count))
  line
}

// The sections of a trip's line that point to a mistake, and not to a lost line. The mismatches go
// one at a time, since a trip can have thousands and there may be no memory for their text.
fn write_mistakes<E>(trip: Status, write: fn(Str) fails E) {
  write(section("surplus", trip.surplus.map(number => "{number}")))
  write(section("struck", trip.struck.map(number => "{number}")))
  if not trip.mismatches.is_empty() { write(" mismatch") }
  for each in trip.mismatches { write(" {each.species}={each.caught}/{each.declared}") }
}

fn counted(label: Str, count: Size) -> Text {
  if count > 0 { " {label} {count}" } else { "" }
}

fn section(label: Str, words: [Text]) -> Text {
  if words.is_empty() { "" } else { " {label} {words.join(" ")}" }
}

fn gap_word(gap: Gap) -> Text {
  match gap {
    :hauls(first, last) => if first == last { "{first}" } else { "{first}-{last}" }
    :parts(haul, parts) => "{haul}:{parts.map(part => "{part}").join(",")}"
    :declaration => "declaration"
    :corrections(numbers) => "correction:{numbers.map(number => "{number}").join(",")}"
  }
}
