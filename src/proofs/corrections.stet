// Proves that a trip doesn't depend on when its lines arrive. The engine claims `has_received` of
// every message, so these hold of what it does. Nothing calls this code.
part of gate

// What a correction says of a haul or the declaration lasts until a higher-numbered one of the same
// subject arrives. No original, repeat or earlier correction undoes it.
pub proof fn late_copy_undoes_no_correction(
  before: Trip,
  after: Trip,
  message: Message,
  standing: Correction,
) {
  spec subject = standing.change.subject()

  require after.has_received(before, message), before.corrections.standing_spec(subject) == standing
  require not (message is :correction(later)
    and later.change.subject() == subject
    and later.number > standing.number)

  claim match standing.change {
    :haul(number, catches) => after.standing_haul_spec(number) == :corrected(catches)
    :strike(number) => after.standing_haul_spec(number) is :struck
    :declaration(declared) => after.standing_declaration_spec() == declared
  }

  prove before.holds(:correction(standing))
  if after.corrections.standing_spec(subject) is some(found) {
    prove after.holds(:correction(found))
  }
}

// If two messages in a row aren't conflicts or withdrawals, they give the same trip the other way
// round. Any order can be reached by such swaps.
pub proof fn order_changes_nothing(
  start: Trip,
  first: Message,
  second: Message,
  in_order: (Trip, Trip),
  swapped: (Trip, Trip),
) {
  require in_order.0.has_received(start, first), in_order.1.has_received(in_order.0, second)
  require swapped.0.has_received(start, second), swapped.1.has_received(swapped.0, first)
  require first is not :withdrawal, second is not :withdrawal
  require start.receipt_for_spec(first) is not :conflicting
  require in_order.0.receipt_for_spec(second) is not :conflicting
  claim start.receipt_for_spec(second) is not :conflicting
  claim swapped.0.receipt_for_spec(first) is not :conflicting
  claim swapped.1.is_same_as(in_order.1)

  prove in_order.0.holds(:withdrawal) == start.is_withdrawn

  if not start.is_withdrawn {
    part_agrees(start, in_order.1, second)
    part_agrees(swapped.0, in_order.1, first)
  }

  same_messages_same_contents(swapped.1, in_order.1)
}
