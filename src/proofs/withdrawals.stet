// Proves that a withdrawn trip is out of everyone's way. Nothing calls this code.
part of gate

// It isn't in the queue or on a validator's list. Nor is it on the held list, which is all that the
// quota counts and that vessels are reminded of.
pub proof fn withdrawn_trip_is_unlisted(state: Gate, id: TripId, validator: Name) {
  require state.record(id).is_withdrawn
  claim not state.queue().has(id) and not state.given_to_spec(validator).has(id)
  claim not state.is_held(id) and not state.held.has(id)
}

// A message that isn't a conflict may come just before a withdrawal or just after it. Either way,
// the trip is withdrawn and has the same conflicts, which are all that's shown of it.
pub proof fn order_changes_no_withdrawal(
  start: Trip,
  message: Message,
  in_order: (Trip, Trip),
  swapped: (Trip, Trip),
) {
  require in_order.0.has_received(start, message), in_order.1.has_received(in_order.0, :withdrawal)
  require swapped.0.has_received(start, :withdrawal), swapped.1.has_received(swapped.0, message)
  require start.released_to is none, start.receipt_for_spec(message) is not :conflicting
  claim in_order.1.is_withdrawn and swapped.1.is_withdrawn
  claim in_order.1.conflicts == swapped.1.conflicts
}
