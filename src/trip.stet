// One fishing trip, as far as its records have arrived.
import ./haul { Haul }
import ./records { Catch, Declaration, Fragment, HaulNumber, Message, Name, Receipt, Species }

const max_conflicts_kept = 100

pub type Stage = held | ready | released(validator: Name)

// What a validator gets to check.
pub data HaulLog { hauls: List<LoggedHaul>, declaration: Declaration }
pub data LoggedHaul { number: HaulNumber, catches: List<Catch> }

pub type Trip {
  // Haul n is at index n - 1, and the list reaches the highest haul that's been heard of.
  pub readonly hauls: List<Haul> = [],
  pub readonly declaration: Declaration? = none,
  // For each species, the kilograms in the hauls less the kilograms that were declared.
  pub readonly balances: Map<Species, Int> = Map(),
  // The different messages that disagreed with an earlier one. They count toward nothing.
  pub readonly conflicts: List<Message> = [],
  pub readonly released_to: Name? = none,
}

pub fn Trip.new() -> Trip { Trip {} }

pub fn Trip.stage(self) -> Stage {
  if @released_to is some(validator) { return :released(validator) }
  if @is_complete() { :ready } else { :held }
}

fn Trip.is_complete(self) -> Bool {
  declared = @declaration else return false
  @hauls.size == declared.last_haul
    and @hauls.all(each => each.is_complete())
    and @balances.all((_, balance) => balance == 0)
}

// ## Receiving

pub fn Trip.receive(edit self, message: Message) -> Receipt {
  receipt = match message {
    :fragment(fragment) => @receive_fragment(fragment)
    :declaration(declared) => @receive_declaration(declared)
  }

  if receipt is :conflicting and @conflicts.size < max_conflicts_kept {
    @conflicts.push_unique(message)
  }

  receipt
}

fn Trip.receive_fragment(edit self, fragment: Fragment) -> Receipt {
  // It's too late to hold the trip back for a haul that wasn't declared.
  if @released_to is not none and fragment.haul > @hauls.size { return :conflicting }

  @hauls.grow_to(fragment.haul, Haul.new())
  receipt = @hauls[fragment.haul - 1].receive(fragment)
  if receipt is :stored { tally(edit @balances, fragment.catches, 1) }
  receipt
}

fn Trip.receive_declaration(edit self, declared: Declaration) -> Receipt {
  if @declaration is some(first_copy) {
    return if first_copy == declared { :repeated } else { :conflicting }
  }

  @declaration = declared
  tally(edit @balances, declared.landed, -1)
  :stored
}

type Sign = Int where it == 1 or it == -1

fn tally(edit balances: Map<Species, Int>, catches: [Catch], sign: Sign) {
  for entry in catches {
    balances.get_or_insert(entry.species, 0) += sign * entry.kilograms
  }
}

// ## Releasing

pub fn Trip.release(edit self, validator: Name) {
  require @stage() is :ready

  @released_to = validator
}

// Only the validator that the trip was released to gets its log.
pub fn Trip.log_for(self, validator: Name) -> HaulLog? {
  if @released_to != validator { return none }

  var logged = List<LoggedHaul>()
  for index, each in @hauls {
    logged.push(LoggedHaul { number: index + 1, catches: each.catches() })
  }

  HaulLog { hauls: logged, declaration: @declaration else panic("a released trip was declared") }
}

// ## Snapshots

// Passes on each message that was stored, with the declaration last.
pub fn Trip.each_stored_message(self, visit: fn(take Message)) {
  for haul_index, each in @hauls {
    for part_index, part in each.parts {
      catches = part else continue
      visit(:fragment(Fragment {
        haul: haul_index + 1,
        part: part_index + 1,
        part_count: each.parts.size,
        catches,
      }))
    }
  }

  if @declaration is some(declared) { visit(:declaration(declared)) }
}
