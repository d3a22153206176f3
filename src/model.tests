// Compares the server with a slow, plain model of SPEC.md, which calls nothing of the server's.
import server/scenarios { power_loss, send_sigterm, start }
import ./scenes { reconnect, send, sign_in, with_server }

with scenarios

// ## The model

// A declaration is kept as if it were a fragment of haul 0, with its last haul as the count.
data Piece { haul: Int, part: Int, count: Int, cod: Int, haddock: Int }

type ModelTrip {
  name: Text,
  pieces: List<Piece> = [],
  conflicts: List<Piece> = [],
  owner: Text? = none,
}

fn ModelTrip.parts_of(self, haul: Int) -> List<Piece> {
  @pieces.filter(piece => piece.haul == haul).sorted_by(piece => piece.part)
}

fn ModelTrip.is_ready(self) -> Bool {
  declared = @pieces.first_where(piece => piece.haul == 0) else return false
  for haul in 1..=declared.count {
    parts = @parts_of(haul)
    if parts.is_empty() or parts.size != parts[0].count { return false }
  }

  caught = @pieces.filter(piece => piece.haul > 0)
  @owner is none
    and caught.all(piece => piece.haul <= declared.count)
    and caught.sum(piece => piece.cod) == declared.cod
    and caught.sum(piece => piece.haddock) == declared.haddock
}

fn ModelTrip.receive(edit self, piece: Piece) -> Text {
  if @pieces.has(piece) { return "OK repeated" }
  disagrees =
    @parts_of(piece.haul).any(other => other.part == piece.part or other.count != piece.count)
  if disagrees or @owner is not none {
    @conflicts.push_unique(piece)
    return "ERR conflict"
  }

  @pieces.push(piece)
  "OK stored"
}

fn Piece.catches(self) -> Text {
  (if @cod > 0 { " COD={@cod}" } else { "" }) + if @haddock > 0 { " HAD={@haddock}" } else { "" }
}

fn Piece.line(self, trip: Str) -> Text {
  if @haul == 0 { return "DECLARE {trip} {@count}{@catches()}" }
  "FRAGMENT {trip} {@haul} {@part}/{@count}{@catches()}"
}

fn ModelTrip.log(self) -> Text {
  declared = @parts_of(0)[0]
  var text = ""
  for haul in 1..=declared.count {
    text.add("\nhaul {haul}{@parts_of(haul).map(piece => piece.catches()).join("")}")
  }

  "{text}\nlanded{declared.catches()}"
}

// ## The actions

// Pieces that were chosen freely would seldom add up, so most are those of one true trip.
const true_pieces: List<Piece> = [
  Piece { haul: 0, part: 1, count: 2, cod: 3, haddock: 1 },
  Piece { haul: 1, part: 1, count: 2, cod: 1, haddock: 0 },
  Piece { haul: 1, part: 2, count: 2, cod: 2, haddock: 0 },
  Piece { haul: 2, part: 1, count: 1, cod: 0, haddock: 1 },
]

type Small = Int where 0 <= it <= 3
type Positive = Int where 1 <= it <= 3
type TripName = t1 | t2 | t3
type Desk = ann | bo

type Action =
  | true_trip(TripName, lost: Small?)
  | odd_piece(TripName, haul: Small, part: Positive, count: Positive, cod: Small, haddock: Small)
  | next(Desk)
  | restart(is_clean: Bool)

type Actions = List<Action> where it.size <= 16

type Model { trips: List<ModelTrip>, queue: List<Int> = [] }

fn Model.check_piece(edit self, index: Int, piece: Piece) {
  edit trip = @trips[index]
  expect send("aurora", piece.line(trip.name)) == trip.receive(piece)
  if trip.is_ready() { @queue.push_unique(index) } else { @queue.retain(other => other != index) }
}

fn Model.check_next(edit self, desk: Str) {
  reply = send(desk, "NEXT")
  if @queue.is_empty() {
    expect reply == "OK 0"
    return
  }

  edit trip = @trips[@queue.remove(0)]
  trip.owner = desk
  expect reply.contains("\naurora {trip.name} released {desk}") and reply.contains(trip.log())
  expect reply.count("\nconflict ") == trip.conflicts.size
}

fn Model.check_held(self) {
  listed =
    send("ann", "HELD").lines().filter_map(line => line.strip_prefix("aurora ")?.words().first())
  held =
    @trips.filter(trip => not trip.pieces.is_empty() and trip.owner is none and not trip.is_ready())
  expect listed.join(" ") == held.map(trip => trip.name).join(" ")
}

test "the server agrees with a plain model" (actions: Actions) {
  with_server(() => {
    sign_in("bo")
    var model = Model { trips: TripName.all.map(trip => ModelTrip { name: trip.name }) }
    for action in actions {
      match action {
        :true_trip(trip, lost) => for index, piece in true_pieces {
          if lost != index { model.check_piece(Int(trip), piece) }
        }
        :odd_piece(trip, haul, part, count, cod, haddock) => {
          piece = Piece {
            haul,
            part: if haul == 0 { 1 } else { min(part, count) },
            count,
            cod,
            haddock,
          }

          model.check_piece(Int(trip), piece)
        }
        :next(desk) => model.check_next(desk.name)
        :restart(is_clean) => {
          if is_clean { send_sigterm() } else { power_loss() }
          start([])
          for name in ["aurora", "ann", "bo"] { reconnect(name) }
        }
      }

      model.check_held()
    }

    for _ in 0..=model.trips.size { model.check_next("ann") }
  })
}
