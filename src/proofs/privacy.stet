// Proves that what a client is told doesn't depend on what they may not see. Nothing calls this
// code. It says nothing of timing, or of the refusals that come from a full disk or full memory.
part of engine

// ## Vessels

// What the engine does with a vessel's message, and the part of the answer that `receive` returns.
fn reply_to(edit state: Gate, id: TripId, message: Message) -> Receipt? fails nothing {
  precheck(state, :receive(id, message)) catch _ { return none }
  answer = execute(edit state, :receive(id, message)) catch _ { return none }
  if answer is :received(receipt, _) { receipt } else { none }
}

// A vessel's receipts and its quota only depend on its own trips.
pub fn other_trips_change_no_reply(
  edit a: Gate,
  edit b: Gate,
  id: TripId,
  message: Message,
) -> Bool {
  proved require a.agrees_with(b, id.vessel)
  claim result

  proof pages.same_held_trips(a, b, id.vessel)
  reply_to(edit a, id, message) == reply_to(edit b, id, message)
}

// So do the gaps that it's asked for.
pub fn other_trips_change_no_resend(a: Gate, b: Gate, vessel: Name, after: Name?) -> Bool {
  proved require a.agrees_with(b, vessel)
  claim result

  proof pages.same_vessel_page(a, b, vessel, after)
  look_up(a, :held_by(vessel, after)) == look_up(b, :held_by(vessel, after))
}

// Nothing that a vessel sends changes the trips of another.
pub fn message_changes_no_other_vessel(edit state: Gate, id: TripId, message: Message) {
  claim every other: Name { other == id.vessel or state.agrees_with(old state, other) }

  _ = reply_to(edit state, id, message)
}

// ## Validators

// What a validator is shown of a trip that went to someone else doesn't depend on its hauls or its
// landing, or on what its corrections say. They do see how many there are, and its conflicts.
pub fn hidden_log_changes_no_report(a: Gate, b: Gate, id: TripId, reader: Name) -> Bool {
  proved require a.record(id).released_to is some(owner) and owner != reader
  proved require b.record(id).released_to == a.record(id).released_to
  proved require b.record(id).conflicts == a.record(id).conflicts
  proved require b.record(id).corrections.arrived().size == a.record(id).corrections.arrived().size
  claim result

  look_up(a, :report(id, reader)) == look_up(b, :report(id, reader))
}

// All that anyone is shown of a withdrawn trip is its conflicts.
pub fn withdrawn_records_change_no_report(a: Gate, b: Gate, id: TripId, reader: Name) -> Bool {
  proved require a.record(id).is_withdrawn and b.record(id).is_withdrawn
  proved require b.record(id).conflicts == a.record(id).conflicts
  claim result

  look_up(a, :report(id, reader)) == look_up(b, :report(id, reader))
}
