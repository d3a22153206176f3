// Compares the server with a slow, plain model of its rules, which calls nothing of the server's.
import random
import server/scenarios { close, power_loss, send_sigterm, start }
import ./scenes { reconnect, send, sign_in, with_server }

with scenarios

// ## The model

// A declaration is kept as if it were a fragment of haul 0, with its last haul as the count.
data Piece { haul: Int, part: Int, count: Int, cod: Int, haddock: Int }

// A correction gives a piece that's whole. A strike only uses its piece's haul.
data Fix { number: Int, end: Int, piece: Piece, is_strike: Bool = false }

type Line = piece(Piece) | fix(Fix) | withdrawal

type ModelTrip {
  vessel: Text,
  name: Text,
  pieces: List<Piece> = [],
  fixes: List<Fix> = [],
  conflicts: List<Line> = [],
  owner: Text? = none,
  is_withdrawn: Bool = false,
}

fn ModelTrip.fix_of(self, haul: Int) -> Fix? {
  copy try @fixes.filter(fix => fix.piece.haul == haul).max_by(fix => fix.number)
}

fn ModelTrip.is_struck(self, haul: Int) -> Bool { @fix_of(haul)?.is_strike else false }

fn ModelTrip.corrected_pieces(self) -> List<Piece> {
  standing = @fixes.filter(fix => @fix_of(fix.piece.haul) == fix and not fix.is_strike)
  @pieces.filter(piece => @fix_of(piece.haul) is none) + standing.map(fix => fix.piece)
}

fn ModelTrip.parts_of(self, haul: Int) -> List<Piece> {
  @corrected_pieces().filter(piece => piece.haul == haul).sorted_by(piece => piece.part)
}

fn ModelTrip.missing_fixes(self) -> List<Int> {
  numbers(1, @fixes.map(fix => fix.end).max() else 0)
    .filter(number => @fixes.all(fix => fix.number != number))
}

fn ModelTrip.is_ready(self) -> Bool {
  declarations = @parts_of(0)
  declared = declarations.first() else return false
  for haul in 1..=declared.count {
    parts = @parts_of(haul)
    if parts.is_empty() or parts.size != parts[0].count { return false }
  }

  caught = @corrected_pieces().filter(piece => piece.haul > 0)
  @owner is none
    and not @is_withdrawn
    and @missing_fixes().is_empty()
    and caught.all(piece => piece.haul <= declared.count)
    and caught.sum(piece => piece.cod) == declared.cod
    and caught.sum(piece => piece.haddock) == declared.haddock
}

fn ModelTrip.receive(edit self, line: Line) -> Text {
  if @is_withdrawn and line is not :withdrawal { return "ERR withdrawn" }

  (is_repeat, disagrees) = match line {
    :piece(piece) => (
      @pieces.has(piece),
      @pieces.any(other => {
        other.haul == piece.haul and (other.part == piece.part or other.count != piece.count)
      }),
    )
    :fix(fix) => (@fixes.has(fix), @fixes.any(other => other.number == fix.number))
    :withdrawal => (@is_withdrawn, false)
  }

  if is_repeat { return "OK repeated" }
  if disagrees or @owner is not none {
    @conflicts.push_unique(line)
    return "ERR conflict"
  }

  match line {
    :piece(piece) => @pieces.push(piece)
    :fix(fix) => @fixes.push(fix)
    :withdrawal => @is_withdrawn = true
  }

  "OK stored"
}

fn ModelTrip.has_begun(self) -> Bool { @pieces.size + @fixes.size > 0 or @is_withdrawn }

fn ModelTrip.is_held(self) -> Bool {
  @has_begun() and @owner is none and not @is_withdrawn and not @is_ready()
}

fn ModelTrip.last_haul(self) -> Int {
  @parts_of(0).first()?.count else (@corrected_pieces().map(piece => piece.haul).max() else 0)
}

// ## What the model expects to be told

fn Piece.catches(self) -> Text {
  (if @cod > 0 { " COD={@cod}" } else { "" }) + if @haddock > 0 { " HAD={@haddock}" } else { "" }
}

fn Piece.details(self) -> Text {
  if @haul == 0 { "{@count}{@catches()}" } else { "{@haul} {@part}/{@count}{@catches()}" }
}

fn Fix.change(self) -> (Str, Text) {
  if @is_strike { return ("strike", "{@piece.haul}") }
  if @piece.haul == 0 { return ("declaration", @piece.details()) }
  ("haul", "{@piece.haul}{@piece.catches()}")
}

fn Line.request(self, trip: Str) -> Text {
  match self {
    :piece(piece) =>
      "{if piece.haul == 0 { "DECLARE" } else { "FRAGMENT" }} {trip} {piece.details()}"
    :fix(fix) => {
      (kind, details) = fix.change()
      "CORRECT {trip} {fix.number}/{fix.end} {kind.upper_ascii()} {details}"
    }
    :withdrawal => "WITHDRAW {trip}"
  }
}

fn Line.as_logged(self) -> Text {
  match self {
    :piece(piece) => "{if piece.haul == 0 { "declaration" } else { "fragment" }} {piece.details()}"
    :fix(fix) => {
      (kind, details) = fix.change()
      "correction {fix.number}/{fix.end} {kind} {details}"
    }
    :withdrawal => "withdrawal"
  }
}

fn numbers(first: Int, last: Int) -> List<Int> {
  List.filled_by(max(last - first + 1, 0), index => first + index)
}

fn ModelTrip.gaps(self) -> Text {
  var text = ""
  for run in numbers(1, @last_haul())
      .chunks_by(haul => (@is_struck(haul), @parts_of(haul).is_empty())) {
    if @is_struck(run[0]) { continue }
    if @parts_of(run[0]).is_empty() {
      text.add(if run.size == 1 { " {run[0]}" } else { " {run[0]}-{run[run.size - 1]}" })
      continue
    }

    for haul in run {
      parts = @parts_of(haul)
      missing = numbers(1, parts[0].count).filter(part => parts.all(piece => piece.part != part))
      if not missing.is_empty() {
        text.add(" {haul}:{missing.map(part => "{part}").join(",")}")
      }
    }
  }

  if @parts_of(0).is_empty() { text.add(" declaration") }
  text + labeled(" correction:", @missing_fixes().map(number => "{number}").join(","))
}

fn ModelTrip.surplus(self) -> Text {
  hauls = Set.of(@corrected_pieces().map(piece => piece.haul)).keys().sorted()
  hauls.filter(haul => haul > @last_haul()).map(haul => " {haul}").join("")
}

fn ModelTrip.struck(self) -> Text {
  numbers(1, @last_haul()).filter(haul => @is_struck(haul)).map(haul => " {haul}").join("")
}

fn ModelTrip.mismatch(self, species: Str, kilograms: fn(Piece) -> Int) -> Text {
  caught = @corrected_pieces().filter(piece => piece.haul > 0).sum(piece => kilograms(piece))
  declared = @parts_of(0).sum(piece => kilograms(piece))
  if caught == declared or @gaps() != "" { "" } else { " {species}={caught}/{declared}" }
}

fn ModelTrip.mistakes(self) -> Text {
  mismatches = @mismatch("COD", piece => piece.cod) + @mismatch("HAD", piece => piece.haddock)
  labeled(" surplus", @surplus()) + labeled(" struck", @struck()) + labeled(" mismatch", mismatches)
}

fn labeled(label: Str, words: Str) -> Text {
  if words == "" { "" } else { "{label}{words}" }
}

fn ModelTrip.reminders(self) -> Text {
  labeled("\nRESEND {@name}", @gaps()) + labeled("\nCHECK {@name}", @mistakes())
}

fn ModelTrip.status(self) -> Text {
  conflicts = if @conflicts.is_empty() { "" } else { " conflicts {@conflicts.size}" }
  if @is_withdrawn { return "{@vessel} {@name} withdrawn{conflicts}" }

  var text = "{@vessel} {@name} "
  text.add(
    if @owner is some(desk) { "released {desk}" } else if @is_ready() { "ready" } else { "held" }
  )
  text.add(labeled(" missing", @gaps()) + @mistakes())
  if not @fixes.is_empty() { text.add(" corrections {@fixes.size}") }
  text + conflicts
}

fn ModelTrip.report(self, reader: Str) -> Text {
  if not @has_begun() { return "ERR unknown" }

  var lines: List<Text> = [@status()]
  if @owner is some(desk) and desk == reader {
    for haul in 1..=@last_haul() {
      lines.push("haul {haul}{@parts_of(haul).map(piece => piece.catches()).join("")}")
    }

    lines.push("landed{@parts_of(0)[0].catches()}")
    for piece in @pieces.sorted_by(piece => (piece.haul == 0, piece.haul, piece.part)) {
      if @fix_of(piece.haul) is not none { lines.push("replaced {Line.piece(piece).as_logged()}") }
    }

    for fix in @fixes.sorted_by(fix => fix.number) { lines.push(Line.fix(fix).as_logged()) }
  }

  for line in @conflicts { lines.push("conflict {line.as_logged()}") }
  listing(lines)
}

fn listing(lines: [Text]) -> Text { "OK {lines.size}" + lines.map(line => "\n{line}").join("") }

// ## The actions

// Pieces that were chosen freely would seldom add up, so most are those of one true trip.
const true_pieces: List<Piece> = [
  Piece { haul: 0, part: 1, count: 2, cod: 3, haddock: 1 },
  Piece { haul: 1, part: 1, count: 2, cod: 1, haddock: 0 },
  Piece { haul: 1, part: 2, count: 2, cod: 2, haddock: 0 },
  Piece { haul: 2, part: 1, count: 1, cod: 0, haddock: 1 },
]

// These give the true trip again, whatever else was sent for its first three hauls. The numbers
// below theirs are left for corrections that are chosen freely.
const true_fixes: List<Fix> = [
  Fix { number: 4, end: 7, piece: Piece { haul: 0, part: 1, count: 2, cod: 3, haddock: 1 } },
  Fix { number: 5, end: 7, piece: Piece { haul: 1, part: 1, count: 1, cod: 3, haddock: 0 } },
  Fix { number: 6, end: 7, piece: Piece { haul: 2, part: 1, count: 1, cod: 0, haddock: 1 } },
  strike(7, 7, 3),
]

fn strike(number: Int, end: Int, haul: Int) -> Fix {
  Fix { number, end, piece: Piece { haul, part: 1, count: 1, cod: 0, haddock: 0 }, is_strike: true }
}

// The trips are in the order that HELD lists them. Both vessels have one that's called t1.
table Slot   | vessel: Str | trip: Str {
  aurora_1   | "aurora"    | "t1"
  aurora_2   | "aurora"    | "t2"
  aurora_3   | "aurora"    | "t3"
  borealis_1 | "borealis"  | "t1"
}

type Small = Int where 0 <= it <= 3
type Positive = Int where 1 <= it <= 3
type Vessel = aurora | borealis
type Desk = ann | bo

type OddLine =
  | piece(haul: Small, part: Positive, count: Positive, cod: Small, haddock: Small)
  | fix(number: Positive, end: Positive, haul: Small, last: Positive, cod: Small, haddock: Small)
  | strike(number: Positive, end: Positive, haul: Positive)

fn OddLine.line(self) -> Line {
  match self {
    :piece(haul, part, count, cod, haddock) => :piece(Piece {
      haul,
      part: if haul == 0 { 1 } else { min(part, count) },
      count,
      cod,
      haddock,
    })
    :fix(number, end, haul, last, cod, haddock) => :fix(Fix {
      number,
      end: max(number, end),
      piece: Piece { haul, part: 1, count: if haul == 0 { last } else { 1 }, cod, haddock },
    })
    :strike(number, end, haul) => :fix(strike(number, max(number, end), haul))
  }
}

// A whole set of corrections that mends a trip, unless it has already taken one of the numbers.
fn mending_lines() -> List<Line> {
  (numbers(1, 3).map(number => strike(number, 3, number)) + true_fixes).map(fix => Line.fix(fix))
}

type Action =
  | true_trip(Slot, lost: Small?)
  | odd_line(Slot, OddLine)
  | mend(Slot, lost: Small?, seed: u32)
  | withdraw(Slot)
  | next(Desk)
  | restart(is_clean: Bool)

type Actions = List<Action> where it.size <= 16

type Model { trips: List<ModelTrip>, queue: List<Int> = [], released: List<Int> = [] }

// What a vessel is told comes from that one trip, so this also checks that no other affects it.
fn Model.check_line(edit self, index: Int, line: Line) {
  edit trip = @trips[index]
  expect send(trip.vessel, line.request(trip.name)) == trip.receive(line)
  if trip.is_ready() { @queue.push_unique(index) } else { @queue.retain(other => other != index) }
}

fn Model.check_next(edit self, desk: Str) {
  reply = send(desk, "NEXT")
  if @queue.is_empty() {
    expect reply == "OK 0"
    return
  }

  index = @queue.remove(0)
  @released.push(index)
  @trips[index].owner = desk
  expect reply == @trips[index].report(desk)
}

fn Model.check_held(self, after: Slot?) {
  (request, first) = if after is some(slot) {
    ("HELD {slot.vessel} {slot.trip}", Int(slot) + 1)
  } else {
    ("HELD", 0)
  }

  held = @trips[first..].filter(trip => trip.is_held())
  expect send("ann", request) == listing(held.map(trip => trip.status()))
}

fn Model.check_desk(self, desk: Str) {
  for trip in @trips {
    expect send(desk, "SHOW {trip.vessel} {trip.name}") == trip.report(desk)
  }

  own = @released.map(index => @trips[index]).filter(trip => trip.owner == desk)
  for skipped in 0..=own.size {
    expect send(desk, "MINE {skipped}") == listing(own[skipped..].map(trip => trip.status()))
  }
}

// A vessel is told its gaps and mistakes whenever it signs in.
fn Model.check_reminders(self, vessel: Str) {
  held = @trips.filter(trip => trip.vessel == vessel and trip.is_held())
  close(vessel)
  expect send(vessel, "VESSEL {vessel}-0123456789abcdef")
    == "OK {vessel}" + held.map(trip => trip.reminders()).join("")
}

fn Model.check_everything(self) {
  for vessel in Vessel.all { @check_reminders(vessel.name) }
  for desk in Desk.all { @check_desk(desk.name) }
  for slot in Slot.all { @check_held(slot) }
}

fn Model.act(edit self, action: Action) {
  match action {
    :true_trip(slot, lost) => for index, piece in true_pieces {
      if lost != index { @check_line(Int(slot), :piece(piece)) }
    }
    :odd_line(slot, odd) => @check_line(Int(slot), odd.line())
    :mend(slot, lost, seed) => {
      var lines = mending_lines(), rng = random.new(seed)
      rng.shuffle(edit lines)
      for index, line in lines {
        if lost != index { @check_line(Int(slot), line) }
        @check_held(none)
      }
    }
    :withdraw(slot) => @check_line(Int(slot), :withdrawal)
    :next(desk) => @check_next(desk.name)
    :restart(is_clean) => {
      if is_clean { send_sigterm() } else { power_loss() }
      start([])
      for desk in Desk.all { reconnect(desk.name) }
      @check_everything()
    }
  }

  @check_held(none)
}

test "the server agrees with a plain model" (actions: Actions) {
  with_server(() => {
    for name in ["borealis", "bo"] { sign_in(name) }
    var model = Model {
      trips: Slot.all.map(slot => ModelTrip { vessel: slot.vessel, name: slot.trip }),
    }

    for action in actions { model.act(action) }

    // However the run ended, check that state, the same from a snapshot, and the rest of the queue.
    model.check_everything()
    model.act(:restart(true))
    for _ in 0..=model.trips.size { model.check_next("ann") }
    model.check_desk("ann")
  })
}

type OddLines = List<OddLine> where it.size <= 12

test "lines that don't conflict give the same trip in any order, with any repeats" (
  odd: OddLines,
  is_mended: Bool,
  seed: u32,
) {
  var lines = odd.map(each => each.line()) + true_pieces.map(piece => Line.piece(piece))
  if is_mended { lines.append(mending_lines()) }
  var trip = ModelTrip { vessel: "aurora", name: "t1" }
  lines.retain(line => trip.receive(line) == "OK stored")
  trip.conflicts.clear()

  var arriving = lines + lines, rng = random.new(seed)
  rng.shuffle(edit arriving)
  with_server(() => {
    for line in arriving { expect send("aurora", line.request("t1")).starts_with("OK ") }
    if trip.is_ready() {
      trip.owner = "ann"
      expect send("ann", "NEXT") == trip.report("ann")
    }

    expect send("ann", "SHOW aurora t1") == trip.report("ann")
  })
}

test "wherever a withdrawal falls among a trip's lines, none after it counts and nobody gets it" (
  odd: OddLines,
  seed: u32,
) {
  var lines = odd.map(each => each.line()) + true_pieces.map(piece => Line.piece(piece))
  lines.append(mending_lines() + [Line.withdrawal])
  var trip = ModelTrip { vessel: "aurora", name: "t1" }, rng = random.new(seed)
  rng.shuffle(edit lines)
  with_server(() => {
    for line in lines {
      expect send("aurora", line.request("t1")) == trip.receive(line)
    }

    for request in ["NEXT", "HELD", "MINE"] { expect send("ann", request) == "OK 0" }
    expect send("ann", "SHOW aurora t1") == trip.report("ann")
  })
}
