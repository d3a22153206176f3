// What vessels send, and the limits on its size.
import bytes { Bytes }

pub const max_hauls = 1000
pub const max_parts = 20
pub const max_species_per_fragment = 20
pub const max_species_landed = 200
pub const max_species_per_correction = 200
pub const max_corrections = 100

const name_characters =
  ascii_set_where(c => c is 'a'..='z' | 'A'..='Z' | '0'..='9' | '-' | '_' | '.')

// The name of a vessel, a trip or a validator. It can't hold anything that separates words or
// lines.
pub type Name = Text where 1 <= it.size <= 64 and it.bytes.all(c => name_characters.has(c))

pub const lowest_name: Name = "-"  // No other name sorts before it.

// An FAO three-letter code, such as COD.
pub type Species = Text where it.size == 3 and it.bytes.all(c => c is 'A'..='Z')

pub type Kilograms = Int where 0 <= it <= 99_999_999
pub type HaulNumber = Int where 1 <= it <= max_hauls
pub type PartNumber = Int where 1 <= it <= max_parts
pub type CorrectionNumber = Int where 1 <= it <= max_corrections

// Each vessel names its own trips.
pub data TripId { vessel: Name, trip: Name }
pub TripId is Bytes, Ordered

pub spec fn is_ascending(ids: [TripId]) -> Bool {
  every later in 0..ids.size {
    every earlier in 0..later { ids[earlier] < ids[later] }
  }
}

pub spec fn comes_after(id: TripId, after: TripId?) -> Bool {
  if after is some(start) { id > start } else { true }
}

pub data Catch { species: Species, kilograms: Kilograms }

// One piece of a haul's record, which is sent in `part_count` pieces.
pub data Fragment {
  haul: HaulNumber,
  part: PartNumber,
  part_count: PartNumber,
  catches: List<Catch>,
} where part <= part_count

// What was landed at the end of a trip, and how many hauls the trip had.
pub data Declaration { last_haul: HaulNumber, landed: List<Catch> }

// What a correction puts in place of the original. A haul's catches are shared with the log.
pub type Change =
  | haul(number: HaulNumber, catches: Frozen<List<Catch>>)
  | strike(number: HaulNumber)
  | declaration(Declaration)

// What a change is about. Of the corrections with one subject, only the highest-numbered counts.
pub type Subject = haul(number: HaulNumber) | declaration

pub fn Change.subject(self) -> Subject {
  claim (result is :declaration) == (self is :declaration(_))
  claim every haul: HaulNumber {
    (result == :haul(haul))
      == (self == :strike(haul) or (self is :haul(given, _) and given == haul))
  }

  match self {
    :haul(number, _) | :strike(number) => :haul(number)
    :declaration(_) => :declaration
  }
}

// One of a set of corrections, whose last has the number `end`.
pub data Correction { number: CorrectionNumber, end: CorrectionNumber, change: Change }
  where number <= end

// Catches that were read from the disk have spare room, which a plain copy would keep too, since it
// would share them.
pub fn Correction.copy_to_keep(self) -> Correction {
  claim result == self

  :haul(number, catches) = @change else return self
  Correction { ..self, change: :haul(number, Frozen.of(copy catches.value)) }
}

pub type Message =
  | fragment(Fragment)
  | declaration(Declaration)
  | correction(Correction)
  | withdrawal

pub Message is Bytes

pub fn Message.copy_to_keep(self) -> Message {
  claim result == self

  if self is :correction(correction) { :correction(correction.copy_to_keep()) } else { self }
}

// How a message compares with the records that have arrived.
pub type Comparison = new | same | different

// What became of something that a vessel sent. Only `stored` changes a trip's records.
pub type Receipt =
  | stored
  | repeated
  | conflicting
  | withdrawn(disagrees: Bool)  // It came after a withdrawal, and may disagree with the records.

// The kilograms of one species.
pub spec fn weight_of(catches: [Catch], species: Species) -> Int {
  catches.sum(entry => if entry.species == species { Int(entry.kilograms) } else { 0 })
}
