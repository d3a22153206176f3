// Parses the lines that clients send. README.md describes them.
import ./accounts { Role }
import ./records {
  Catch, Change, Correction, CorrectionNumber, Declaration, Fragment, HaulNumber, Kilograms,
  Message, Name, PartNumber, Species, TripId,
}

pub const max_line_size = 4096

pub data SignIn { role: Role, token: Text }

pub fn parse_sign_in(line: [u8]) -> SignIn? {
  match (try line.utf8()).words().list() {
    ["VESSEL", token] => SignIn { role: :vessel, token }
    ["VALIDATOR", token] => SignIn { role: :validator, token }
    else => none
  }
}

// Whether a request can carry the token.
pub fn can_sign_in(role: Role, token: Str) -> Bool {
  line = "{role.name.upper_ascii()} {token}"
  line.size <= max_line_size and parse_sign_in(line) == SignIn { role, token }
}

// ## From vessels

pub data Transmission { trip: Name, message: Message }

pub fn parse_transmission(line: [u8]) -> Transmission? {
  words = (try line.utf8()).words().list()
  match words {
    ["FRAGMENT", trip, haul, part, ..] => Transmission {
      trip: try Name.of(trip),
      message: :fragment(try parse_fragment(haul, part, words[4..])),
    }
    ["DECLARE", trip, last_haul, ..] => Transmission {
      trip: try Name.of(trip),
      message: :declaration(try parse_declaration(last_haul, words[3..])),
    }
    ["CORRECT", trip, position, ..] => Transmission {
      trip: try Name.of(trip),
      message: :correction(try parse_correction(position, words[3..])),
    }
    ["WITHDRAW", trip] => Transmission { trip: try Name.of(trip), message: :withdrawal }
    else => none
  }
}

fn parse_fragment(haul: Str, position: Str, catches: [Str]) -> Fragment? {
  (part, part_count) = try parse_position(position)
  Fragment {
    haul: try parse_haul_number(haul),
    part: try PartNumber.of(part),
    part_count: try PartNumber.of(part_count),
    catches: try parse_catches(catches, records.max_species_per_fragment),
  }
}

fn parse_declaration(last_haul: Str, landed: [Str]) -> Declaration? {
  Declaration {
    last_haul: try parse_haul_number(last_haul),
    landed: try parse_catches(landed, records.max_species_landed),
  }
}

fn parse_correction(position: Str, change: [Str]) -> Correction? {
  (number, end) = try parse_position(position)
  Correction {
    number: try CorrectionNumber.of(number),
    end: try CorrectionNumber.of(end),
    change: try parse_change(change),
  }
}

fn parse_change(words: [Str]) -> Change? {
  match words {
    ["HAUL", haul, ..] => :haul(
      try parse_haul_number(haul),
      Frozen.of(try parse_catches(words[2..], records.max_species_per_correction)),
    )
    ["STRIKE", haul] => :strike(try parse_haul_number(haul))
    ["DECLARATION", last_haul, ..] => :declaration(try parse_declaration(last_haul, words[2..]))
    else => none
  }
}

fn parse_haul_number(word: Str) -> HaulNumber? { HaulNumber.of(try word.parse_digits(10)) }

// Reads `n/m`, which is the nth of m. So n can't be the higher.
fn parse_position(word: Str) -> (Int, Int)? {
  claim if result is some((number, count)) { number <= count }

  (number_text, count_text) = word.cut('/')
  number = try number_text.parse_digits(10)
  count = try (try count_text).parse_digits(10)
  if number <= count { (number, count) } else { none }
}

// Sorts the catches, so that a copy that lists them in another order isn't taken for a conflict.
fn parse_catches(words: [Str], max_species: Size) -> List<Catch>? {
  if words.size > max_species { return none }

  var catches = List<Catch>()
  for word in words {
    entry = try parse_catch(word)
    if catches.any(earlier => earlier.species == entry.species) { return none }
    catches.push(entry)
  }

  catches.sorted_by(entry => entry.species[..])
}

fn parse_catch(word: Str) -> Catch? {
  (species, weight) = word.cut('=')
  Catch {
    species: try Species.of(species),
    kilograms: try Kilograms.of(try (try weight).parse_digits(10)),
  }
}

// ## From validators

pub type DeskRequest =
  | next(timeout: Duration)
  | show(TripId)
  | held(after: TripId?)
  | mine(skipped: Size)

pub fn parse_desk_request(line: [u8]) -> DeskRequest? {
  match (try line.utf8()).words().list() {
    ["NEXT"] => :next(0s)
    ["NEXT", seconds] => :next(Duration.from_seconds(try Int.of(try seconds.parse_digits(10))))
    ["HELD"] => :held(none)
    ["HELD", vessel, trip] => :held(try parse_trip_id(vessel, trip))
    ["MINE"] => :mine(0)
    ["MINE", skipped] => :mine(try Size.of(try skipped.parse_digits(10)))
    ["SHOW", vessel, trip] => :show(try parse_trip_id(vessel, trip))
    else => none
  }
}

fn parse_trip_id(vessel: Str, trip: Str) -> TripId? {
  TripId { vessel: try Name.of(vessel), trip: try Name.of(trip) }
}
