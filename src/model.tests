// Compares the server with a slow, plain model of SPEC.md, which calls nothing of the server's.
import server/scenarios { close, power_loss, send_sigterm, start }
import ./scenes { reconnect, send, sign_in, with_server }

with scenarios

// ## The model

// A declaration is kept as if it were a fragment of haul 0, with its last haul as the count.
data Piece { haul: Int, part: Int, count: Int, cod: Int, haddock: Int }

type ModelTrip {
  vessel: Text,
  name: Text,
  pieces: List<Piece> = [],
  conflicts: List<Piece> = [],
  owner: Text? = none,
}

fn ModelTrip.parts_of(self, haul: Int) -> List<Piece> {
  @pieces.filter(piece => piece.haul == haul).sorted_by(piece => piece.part)
}

fn ModelTrip.is_ready(self) -> Bool {
  declared = @pieces.first_where(piece => piece.haul == 0) else return false
  for haul in 1..=declared.count {
    parts = @parts_of(haul)
    if parts.is_empty() or parts.size != parts[0].count { return false }
  }

  caught = @pieces.filter(piece => piece.haul > 0)
  @owner is none
    and caught.all(piece => piece.haul <= declared.count)
    and caught.sum(piece => piece.cod) == declared.cod
    and caught.sum(piece => piece.haddock) == declared.haddock
}

fn ModelTrip.receive(edit self, piece: Piece) -> Text {
  if @pieces.has(piece) { return "OK repeated" }
  disagrees =
    @parts_of(piece.haul).any(other => other.part == piece.part or other.count != piece.count)
  if disagrees or @owner is not none {
    @conflicts.push_unique(piece)
    return "ERR conflict"
  }

  @pieces.push(piece)
  "OK stored"
}

fn ModelTrip.is_held(self) -> Bool {
  not @pieces.is_empty() and @owner is none and not @is_ready()
}

fn ModelTrip.last_haul(self) -> Int {
  @parts_of(0).first()?.count else (@pieces.map(piece => piece.haul).max() else 0)
}

// ## What the model expects to be told

fn Piece.catches(self) -> Text {
  (if @cod > 0 { " COD={@cod}" } else { "" }) + if @haddock > 0 { " HAD={@haddock}" } else { "" }
}

fn Piece.details(self) -> Text {
  if @haul == 0 { "{@count}{@catches()}" } else { "{@haul} {@part}/{@count}{@catches()}" }
}

fn Piece.line(self, trip: Str) -> Text {
  "{if @haul == 0 { "DECLARE" } else { "FRAGMENT" }} {trip} {@details()}"
}

fn numbers(first: Int, last: Int) -> List<Int> {
  List.filled_by(max(last - first + 1, 0), index => first + index)
}

fn ModelTrip.gaps(self) -> Text {
  var text = ""
  for run in numbers(1, @last_haul()).chunks_by(haul => @parts_of(haul).is_empty()) {
    if @parts_of(run[0]).is_empty() {
      text.add(if run.size == 1 { " {run[0]}" } else { " {run[0]}-{run[run.size - 1]}" })
      continue
    }

    for haul in run {
      parts = @parts_of(haul)
      missing = numbers(1, parts[0].count).filter(part => parts.all(piece => piece.part != part))
      if not missing.is_empty() {
        text.add(" {haul}:{missing.map(part => "{part}").join(",")}")
      }
    }
  }

  if @parts_of(0).is_empty() { text + " declaration" } else { text }
}

fn ModelTrip.surplus(self) -> Text {
  hauls = Set.of(@pieces.map(piece => piece.haul)).keys().sorted()
  hauls.filter(haul => haul > @last_haul()).map(haul => " {haul}").join("")
}

fn ModelTrip.mismatch(self, species: Str, kilograms: fn(Piece) -> Int) -> Text {
  caught = @pieces.filter(piece => piece.haul > 0).sum(piece => kilograms(piece))
  declared = @parts_of(0).sum(piece => kilograms(piece))
  if caught == declared or @gaps() != "" { "" } else { " {species}={caught}/{declared}" }
}

fn ModelTrip.mistakes(self) -> Text {
  mismatches = @mismatch("COD", piece => piece.cod) + @mismatch("HAD", piece => piece.haddock)
  labeled(" surplus", @surplus()) + labeled(" mismatch", mismatches)
}

fn labeled(label: Str, words: Str) -> Text {
  if words == "" { "" } else { "{label}{words}" }
}

fn ModelTrip.reminders(self) -> Text {
  labeled("\nRESEND {@name}", @gaps()) + labeled("\nCHECK {@name}", @mistakes())
}

fn ModelTrip.status(self) -> Text {
  var text = "{@vessel} {@name} "
  text.add(
    if @owner is some(desk) { "released {desk}" } else if @is_ready() { "ready" } else { "held" }
  )
  text.add(labeled(" missing", @gaps()) + @mistakes())
  if not @conflicts.is_empty() { text.add(" conflicts {@conflicts.size}") }
  text
}

fn ModelTrip.report(self, reader: Str) -> Text {
  if @pieces.is_empty() { return "ERR unknown" }

  var lines: List<Text> = [@status()]
  if @owner is some(desk) and desk == reader {
    for haul in 1..=@last_haul() {
      lines.push("haul {haul}{@parts_of(haul).map(piece => piece.catches()).join("")}")
    }

    lines.push("landed{@parts_of(0)[0].catches()}")
  }

  for piece in @conflicts {
    lines.push(
      "conflict {if piece.haul == 0 { "declaration" } else { "fragment" }} {piece.details()}"
    )
  }

  listing(lines)
}

fn listing(lines: [Text]) -> Text { "OK {lines.size}" + lines.map(line => "\n{line}").join("") }

// ## The actions

// Pieces that were chosen freely would seldom add up, so most are those of one true trip.
const true_pieces: List<Piece> = [
  Piece { haul: 0, part: 1, count: 2, cod: 3, haddock: 1 },
  Piece { haul: 1, part: 1, count: 2, cod: 1, haddock: 0 },
  Piece { haul: 1, part: 2, count: 2, cod: 2, haddock: 0 },
  Piece { haul: 2, part: 1, count: 1, cod: 0, haddock: 1 },
]

// The trips are in the order that HELD lists them. Both vessels have one that's called t1.
table Slot   | vessel: Str | trip: Str {
  aurora_1   | "aurora"    | "t1"
  aurora_2   | "aurora"    | "t2"
  aurora_3   | "aurora"    | "t3"
  borealis_1 | "borealis"  | "t1"
}

type Small = Int where 0 <= it <= 3
type Positive = Int where 1 <= it <= 3
type Vessel = aurora | borealis
type Desk = ann | bo

type Action =
  | true_trip(Slot, lost: Small?)
  | odd_piece(Slot, haul: Small, part: Positive, count: Positive, cod: Small, haddock: Small)
  | next(Desk)
  | restart(is_clean: Bool)

type Actions = List<Action> where it.size <= 16

type Model { trips: List<ModelTrip>, queue: List<Int> = [], released: List<Int> = [] }

// What a vessel is told comes from that one trip, so this also checks that no other affects it.
fn Model.check_piece(edit self, index: Int, piece: Piece) {
  edit trip = @trips[index]
  expect send(trip.vessel, piece.line(trip.name)) == trip.receive(piece)
  if trip.is_ready() { @queue.push_unique(index) } else { @queue.retain(other => other != index) }
}

fn Model.check_next(edit self, desk: Str) {
  reply = send(desk, "NEXT")
  if @queue.is_empty() {
    expect reply == "OK 0"
    return
  }

  index = @queue.remove(0)
  @released.push(index)
  @trips[index].owner = desk
  expect reply == @trips[index].report(desk)
}

fn Model.check_held(self, after: Slot?) {
  (request, first) = if after is some(slot) {
    ("HELD {slot.vessel} {slot.trip}", Int(slot) + 1)
  } else {
    ("HELD", 0)
  }

  held = @trips[first..].filter(trip => trip.is_held())
  expect send("ann", request) == listing(held.map(trip => trip.status()))
}

fn Model.check_desk(self, desk: Str) {
  for trip in @trips {
    expect send(desk, "SHOW {trip.vessel} {trip.name}") == trip.report(desk)
  }

  own = @released.map(index => @trips[index]).filter(trip => trip.owner == desk)
  for skipped in 0..=own.size {
    expect send(desk, "MINE {skipped}") == listing(own[skipped..].map(trip => trip.status()))
  }
}

// A vessel is told its gaps and mistakes whenever it signs in.
fn Model.check_reminders(self, vessel: Str) {
  held = @trips.filter(trip => trip.vessel == vessel and trip.is_held())
  close(vessel)
  expect send(vessel, "VESSEL {vessel}-0123456789abcdef")
    == "OK {vessel}" + held.map(trip => trip.reminders()).join("")
}

fn Model.check_everything(self) {
  for vessel in Vessel.all { @check_reminders(vessel.name) }
  for desk in Desk.all { @check_desk(desk.name) }
  for slot in Slot.all { @check_held(slot) }
}

fn Model.act(edit self, action: Action) {
  match action {
    :true_trip(slot, lost) => for index, piece in true_pieces {
      if lost != index { @check_piece(Int(slot), piece) }
    }
    :odd_piece(slot, haul, part, count, cod, haddock) => {
      piece = Piece {
        haul,
        part: if haul == 0 { 1 } else { min(part, count) },
        count,
        cod,
        haddock,
      }

      @check_piece(Int(slot), piece)
    }
    :next(desk) => @check_next(desk.name)
    :restart(is_clean) => {
      if is_clean { send_sigterm() } else { power_loss() }
      start([])
      for desk in Desk.all { reconnect(desk.name) }
      @check_everything()
    }
  }

  @check_held(none)
}

test "the server agrees with a plain model" (actions: Actions) {
  with_server(() => {
    for name in ["borealis", "bo"] { sign_in(name) }
    var model = Model {
      trips: Slot.all.map(slot => ModelTrip { vessel: slot.vessel, name: slot.trip }),
    }

    for action in actions { model.act(action) }

    // However the run ended, check that state, the same from a snapshot, and the rest of the queue.
    model.check_everything()
    model.act(:restart(true))
    for _ in 0..=model.trips.size { model.check_next("ann") }
    model.check_desk("ann")
  })
}
