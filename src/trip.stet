// One fishing trip, as far as its records have arrived.
import ./balances { Balances }
import ./corrections { Corrections }
import ./haul { Haul }
import ./records {
  Catch, Comparison, Correction, Declaration, Fragment, HaulNumber, Message, Name, Receipt, Species,
  Subject, weight_of,
}
import ./standing { Standing, caught_in, declared_in, haul_in, highest_in, landed_in }

const max_conflicts_kept = 100

pub type Stage = held | ready | released(validator: Name) | withdrawn

// The hauls and the declaration are the originals, which a correction never overwrites. To read the
// trip as corrected, use the methods whose names begin with `standing`.
//
// A snapshot gives a trip its messages in another order than they came in, and has to fit in the
// memory that the server was running in. So the room that a trip takes mustn't depend on the order.
pub type Trip {
  // Haul n is at index n - 1, and the list reaches the highest haul that has a fragment.
  pub readonly hauls: List<Frozen<Haul>> = [],
  pub readonly declaration: Declaration? = none,
  pub readonly corrections: Frozen<Corrections> = Frozen.of(Corrections.new()),
  pub readonly balances: Frozen<Balances> = Frozen.of(Balances.new()),  // as corrected
  // The different messages that disagreed with an earlier one. They count toward nothing.
  pub readonly conflicts: Frozen<List<Message>> = Frozen.of([]),
  pub readonly released_to: Name? = none,
  pub readonly is_withdrawn: Bool = false,
}
  claim @hauls.size <= records.max_hauls
  claim @hauls.is_empty() or @has_begun(@hauls.size)
  claim every species: Species {
    @balances.balance_of(species) == @caught(species) - @landed(species)
  }
  claim if @released_to is not none { @is_fit_for_release_spec() and not @is_withdrawn }
  // Each conflict is kept once, and is still at odds with the trip.
  claim @conflicts.size <= max_conflicts_kept
  claim every index, message in @conflicts {
    @is_at_odds_with(message) and not @conflicts[..index].has(message)
  }

// Whether any part of the haul has arrived.
pub spec fn Trip.has_begun(self, number: Int) -> Bool {
  @hauls.get(number - 1) is some(each) and each.parts.size > 0
}

// The haul, as corrected.
pub spec fn Trip.standing_haul_spec(self, number: Int) -> Standing {
  haul_in(@hauls, @corrections, number)
}

// The highest haul that's been heard of, or 0.
pub spec fn Trip.highest_standing_haul_spec(self) -> Int {
  highest_in(@hauls, @corrections, records.max_hauls)
}

pub spec fn Trip.caught(self, species: Species) -> Int { caught_in(@hauls, @corrections, species) }

// The declaration, as corrected.
pub spec fn Trip.standing_declaration_spec(self) -> Declaration? {
  declared_in(@declaration, @corrections)
}

pub spec fn Trip.landed(self, species: Species) -> Int {
  landed_in(@declaration, @corrections, species)
}

// As corrected, the trip has every haul from one to its last, each whole, and no other. For every
// species, they add up to the declared landing. It lacks none of a set of corrections.
pub spec fn Trip.is_fit_for_release_spec(self) -> Bool {
  @standing_declaration_spec() is some(declared)
    and @highest_standing_haul_spec() == declared.last_haul
    and @corrections.is_complete_spec()
    and every number in 1..=declared.last_haul { @standing_haul_spec(number).is_complete_spec() }
    and every species: Species { @caught(species) == @landed(species) }
}

// Whether this very message is among the trip's records.
pub spec fn Trip.holds(self, message: Message) -> Bool {
  match message {
    :fragment(fragment) => @hauls.get(fragment.haul - 1) is some(begun) and begun.holds(fragment)
    :declaration(declared) => @declaration == declared
    :correction(correction) => @corrections.holds(correction)
    :withdrawal => @is_withdrawn
  }
}

pub spec fn Trip.contradicts(self, message: Message) -> Bool {
  match message {
    :fragment(fragment) =>
      @hauls.get(fragment.haul - 1) is some(begun) and begun.contradicts(fragment)
    :declaration(declared) => @declaration is some(first_copy) and first_copy != declared
    :correction(correction) => @corrections.contradicts(correction)
    :withdrawal => false
  }
}

// The message is no repeat, and disagrees with the records or comes after the release.
pub spec fn Trip.is_at_odds_with(self, message: Message) -> Bool {
  not @holds(message) and (@contradicts(message) or @released_to is not none)
}

// A message is stored unless it comes after a withdrawal, is a repeat or is at odds with the trip.
pub spec fn Trip.receipt_for_spec(self, message: Message) -> Receipt {
  if @is_withdrawn and message is not :withdrawal { return :withdrawn(@contradicts(message)) }
  if @holds(message) { return :repeated }
  if @is_at_odds_with(message) { :conflicting } else { :stored }
}

// The trip is the earlier one, with the message added to its records or to its conflicts, as the
// receipt says. Nothing else is added, and nothing is lost.
pub spec fn Trip.has_received(self, earlier: Trip, message: Message) -> Bool {
  receipt = earlier.receipt_for_spec(message)
  is_new_conflict = receipt is :conflicting
    and not earlier.conflicts.has(message)
    and earlier.conflicts.size < max_conflicts_kept

  @released_to == earlier.released_to
    and @conflicts
      == (if is_new_conflict { earlier.conflicts + [message] } else { earlier.conflicts })
    and (receipt is :stored or @has_same_records(earlier))
    and every other: Message {
      @holds(other) == (earlier.holds(other) or (other == message and receipt is :stored))
    }
}

pub spec fn Trip.has_same_records(self, other: Trip) -> Bool {
  @hauls == other.hauls
    and @declaration == other.declaration
    and @corrections == other.corrections
    and @is_withdrawn == other.is_withdrawn
}

// The balances are left out, since they follow from the rest.
pub spec fn Trip.is_same_as(self, other: Trip) -> Bool {
  @has_same_records(other) and @conflicts == other.conflicts and @released_to == other.released_to
}

// The trip is the earlier one, and has now been released to the validator.
pub spec fn Trip.is_release_of(self, earlier: Trip, validator: Name) -> Bool {
  @released_to == validator and @has_same_records(earlier) and @conflicts == earlier.conflicts
}

// What can never be undone: a haul that's complete, a declaration, a correction, a conflict, a
// release and a withdrawal.
pub spec fn Trip.follows(self, earlier: Trip) -> Bool {
  @hauls.size >= earlier.hauls.size
    and every index, each in earlier.hauls {
      if each.is_complete_spec() { @hauls[index] == each }
    }
    and (earlier.declaration is none or @declaration == earlier.declaration)
    and every correction: Correction {
      if earlier.corrections.holds(correction) { @corrections.holds(correction) }
    }
    and earlier.conflicts.is_prefix_of(@conflicts)
    and (earlier.released_to is none
      or (@released_to == earlier.released_to and @has_same_records(earlier)))
    and (not earlier.is_withdrawn or @is_same_as(earlier))
}

pub spec fn Trip.is_pending(self) -> Bool { @released_to is none and not @is_withdrawn }

pub fn Trip.new() -> Trip {
  claim every message: Message { result.receipt_for_spec(message) is :stored }
  claim result.conflicts.is_empty()

  Trip {}
}

pub fn Trip.stage(self) -> Stage {
  claim (result is :ready) == (@is_pending() and @is_fit_for_release_spec())
  claim (result is :withdrawn) == @is_withdrawn
  claim if result is :released(validator) {
    @released_to == validator
  } else {
    @released_to is none
  }

  if @released_to is some(validator) { return :released(validator) }
  if @is_withdrawn { return :withdrawn }
  if @is_fit_for_release() { :ready } else { :held }
}

fn Trip.is_fit_for_release(self) -> Bool {
  claim result == @is_fit_for_release_spec()

  declared = @standing_declaration() else return false
  if @highest_standing_haul() != declared.last_haul { return false }
  for number in 1..=declared.last_haul {
    if not @standing_haul(number).is_complete() { return false }
  }

  @corrections.is_complete() and @balances.are_all_zero()
}

pub fn Trip.standing_haul(self, number: HaulNumber) -> Standing {
  claim result == @standing_haul_spec(number)

  if @corrections.standing(:haul(number)) is some(correction) {
    return if correction.change is :haul(_, catches) { :corrected(catches) } else { :struck }
  }

  begun = @hauls.get(number - 1) else return :unheard
  if begun.parts.is_empty() { :unheard } else { :original(begun) }
}

pub fn Trip.highest_standing_haul(self) -> Int {
  claim result == @highest_standing_haul_spec()

  var number = max(@hauls.size, @corrections.highest_haul())
  while number > 0 and not @standing_haul(number).is_heard_of() { number -= 1 }
  number
}

pub fn Trip.standing_declaration(self) -> read Declaration? {
  claim result == @standing_declaration_spec()

  if @corrections.standing(:declaration) is some(correction)
      and correction.change is :declaration(corrected) {
    return corrected
  }

  @declaration
}

// ## Receiving

pub fn Trip.receive(edit self, message: Message) -> Receipt {
  claim result == (old self).receipt_for_spec(message)
  claim @has_received(old self, message) and @follows(old self)

  // A message that disagrees with the records is never taken for a repeat.
  claim if (old self).contradicts(message) { result is :conflicting | :withdrawn(true) }

  receipt = @receipt_for(message)
  match receipt {
    :stored => @store(message)
    :conflicting => if @conflicts.size < max_conflicts_kept {
      @conflicts.edit_value(kept => kept.push_unique(message.copy_to_keep()))
    }
    :repeated | :withdrawn(_) => {}
  }

  receipt
}

// This is the only code that chooses a receipt. The first rule that applies gives it.
fn Trip.receipt_for(self, message: Message) -> Receipt {
  claim result == @receipt_for_spec(message)

  comparison = @compare(message)
  if @is_withdrawn and message is not :withdrawal { return :withdrawn(comparison is :different) }
  if comparison is :same { return :repeated }
  if comparison is :different { return :conflicting }

  // A release is final, since its validator may already have acted on it. So the trip takes no
  // withdrawal, and not even an original that its corrections replaced.
  if @released_to is not none { return :conflicting }
  :stored
}

fn Trip.compare(self, message: Message) -> Comparison {
  claim (result is :same) == @holds(message)
  claim (result is :different) == @contradicts(message)

  match message {
    :fragment(fragment) => @hauls.get(fragment.haul - 1)?.compare(fragment) else :new
    :declaration(declared) => {
      first_copy = @declaration else return :new
      if first_copy == declared { :same } else { :different }
    }
    :correction(correction) => @corrections.compare(correction)
    :withdrawal => if @is_withdrawn { :same } else { :new }
  }
}

// ## Storing a message that's new

fn Trip.store(edit self, message: Message) {
  proved require @receipt_for_spec(message) is :stored

  match message {
    :fragment(fragment) => @store_fragment(fragment)
    :declaration(declared) => @store_declaration(declared)
    :correction(correction) => @store_correction(correction)
    :withdrawal => @is_withdrawn = true
  }
}

fn Trip.store_fragment(edit self, fragment: Fragment) {
  proved require @receipt_for_spec(:fragment(fragment)) is :stored

  grow_hauls(edit @hauls, fragment.haul)
  @hauls[fragment.haul - 1].edit_value(begun => begun.store(fragment))
  if @corrections.standing(:haul(fragment.haul)) is none {
    @balances.edit_value(each => each.tally(fragment.catches, 1))
  }

  proof standing.one_haul_changes(old @hauls, @corrections, @hauls, @corrections, fragment.haul)
}

// The list gets no spare room, and all the hauls that haven't begun share one value.
fn grow_hauls(edit hauls: List<Frozen<Haul>>, highest: HaulNumber) {
  if highest <= hauls.size { return }

  unbegun = hauls.first_where(each => each.parts.is_empty()) else Frozen.of(Haul.new())
  hauls.reserve_exact(highest - hauls.size)
  hauls.grow_to(highest, unbegun)
}

fn Trip.store_declaration(edit self, declared: Declaration) {
  proved require @receipt_for_spec(:declaration(declared)) is :stored

  @declaration = declared
  if @corrections.standing(:declaration) is none {
    @balances.edit_value(each => each.tally(declared.landed, -1))
  }
}

fn Trip.store_correction(edit self, correction: Correction) {
  proved require @receipt_for_spec(:correction(correction)) is :stored

  if not @corrections.supersedes(correction) {
    replaced = @standing_catches(correction.change.subject())
    @balances.edit_value(each => match correction.change {
      :haul(_, catches) => each.retally(replaced, catches, 1)
      :strike(_) => each.retally(replaced, [], 1)
      :declaration(declared) => each.retally(replaced, declared.landed, -1)
    })
  }

  @corrections.edit_value(arrived => arrived.store(correction.copy_to_keep()))

  // A declaration changes no haul, so any number will do for it.
  spec changed: HaulNumber = if correction.change.subject() is :haul(number) { number } else { 1 }
  proof standing.one_haul_changes(@hauls, old @corrections, @hauls, @corrections, changed)
}

fn Trip.standing_catches(self, subject: Subject) -> List<Catch> {
  match subject {
    :haul(number) => @standing_haul(number).catches()
    :declaration => @standing_declaration()?.landed else []
  }
}

// ## Releasing

pub fn Trip.release(edit self, validator: Name) {
  proved require @is_pending() and @is_fit_for_release_spec()
  claim @follows(old self) and @is_release_of(old self, validator)

  @released_to = validator
}
