// Lemmas for reload.stet, which say that a trip's rows build the same trip again.
part of gate

// The trip is what the first `count` rows of the saved one give.
spec fn is_part_way(loaded: Trip, saved: Trip, count: Int) -> Bool {
  stored = stored_messages(saved)
  conflicts_from = stored.size + if saved.released_to is none { 0 } else { 1 }
  conflicts_end = conflicts_from + saved.conflicts.size
  0 <= count <= conflicts_end + (if saved.is_withdrawn { 1 } else { 0 })
    and every message: Message {
      message is :withdrawal
        or loaded.holds(message) == stored[..min(count, stored.size)].has(message)
    }
    and loaded.is_withdrawn == (count > conflicts_end)
    and loaded.released_to == (if count > stored.size { saved.released_to } else { none })
    and loaded.conflicts == saved.conflicts[..max(min(count, conflicts_end) - conflicts_from, 0)]
}

proof fn next_row_applies(before: Trip, saved: Trip, id: TripId, count: Int) {
  require is_part_way(before, saved, count), count < trip_rows(id, saved).size
  claim match trip_rows(id, saved)[count] {
    :received(named, message) => named == id and every after: Trip {
      if after.has_received(before, message) { is_part_way(after, saved, count + 1) }
    }
    :released(validator) => saved.released_to == validator
      and before.is_pending()
      and before.is_fit_for_release_spec()
      and every after: Trip {
        if after.is_release_of(before, validator) { is_part_way(after, saved, count + 1) }
      }
  }

  unfold trip_rows(id, saved)
  stored = stored_messages(saved)
  stored_messages_are_held(saved)
  if count < stored.size {
    part_agrees(before, saved, stored[count])
  } else {
    same_messages_same_contents(before, saved)
    index = count - stored.size - if saved.released_to is none { 0 } else { 1 }
    if index == saved.conflicts.size {
      prove trip_rows(id, saved)[count] == Row.received(id, :withdrawal)
    } else if index >= 0 {
      prove trip_rows(id, saved)[count] == Row.received(id, saved.conflicts[index])
      prove before.receipt_for_spec(saved.conflicts[index]) is :conflicting
      prove saved.conflicts[..index + 1] == saved.conflicts[..index] + [saved.conflicts[index]]
    }
  }
}

proof fn all_rows_give_same_trip(loaded: Trip, saved: Trip, id: TripId) {
  require is_part_way(loaded, saved, trip_rows(id, saved).size)
  claim loaded.is_same_as(saved)

  stored_messages_are_held(saved)
  same_messages_same_contents(loaded, saved)
}

proof fn stored_messages_are_held(record: Trip) {
  claim every message: Message {
    stored_messages(record).has(message) == (record.holds(message) and message is not :withdrawal)
  }

  fragments_are_held(record.hauls)
}

proof fn fragments_are_held(hauls: [Frozen<Haul>]) {
  require hauls.size <= records.max_hauls
  claim every message: Message {
    fragments_of(hauls).has(message)
      == (message is :fragment(fragment)
        and hauls.get(fragment.haul - 1) is some(begun)
        and begun.holds(fragment))
  }

  if hauls.last() is some(last) {
    fragments_are_held(hauls[..hauls.size - 1])
    first_fragments_are_held(last, hauls.size, last.parts.size)
  }
}

proof fn first_fragments_are_held(begun: Haul, haul: HaulNumber, count: Int) {
  require 0 <= count <= begun.parts.size
  claim every message: Message {
    first_fragments(begun, haul, count).has(message)
      == (message is :fragment(fragment)
        and fragment.haul == haul
        and fragment.part <= count
        and begun.holds(fragment))
  }

  if count > 0 { first_fragments_are_held(begun, haul, count - 1) }
}

// Some of a trip's messages never disagree with another of them.
proof fn part_agrees(part: Trip, whole: Trip, message: Message) {
  require whole.holds(message),
    every other: Message {
      if part.holds(other) { whole.holds(other) }
    }

  claim not part.contradicts(message)

  if message is :fragment(fragment) { haul_is_within(part, whole, fragment.haul) }
  if part.declaration is some(declared) { prove part.holds(:declaration(declared)) }
  if message is :correction(correction)
      and part.corrections.slots.get(correction.number - 1) is some(some(stored)) {
    prove part.holds(:correction(stored))
  }
}

proof fn same_messages_same_contents(a: Trip, b: Trip) {
  require every message: Message {
    message is :withdrawal or a.holds(message) == b.holds(message)
  }

  claim a.hauls == b.hauls and a.declaration == b.declaration and a.corrections == b.corrections

  corrections_are_within(a, b)
  corrections_are_within(b, a)
  if a.declaration is some(declared) { prove a.holds(:declaration(declared)) }
  if b.declaration is some(declared) { prove b.holds(:declaration(declared)) }
  if a.hauls.size > 0 { haul_is_within(a, b, a.hauls.size) }
  if b.hauls.size > 0 { haul_is_within(b, a, b.hauls.size) }
  prove every index in 0..a.hauls.size { a.hauls[index].parts == b.hauls[index].parts } by {
    haul_is_within(a, b, index + 1)
    haul_is_within(b, a, index + 1)
  }
}

proof fn corrections_are_within(part: Trip, whole: Trip) {
  require every message: Message {
    if part.holds(message) and message is not :withdrawal { whole.holds(message) }
  }

  claim part.corrections.slots.size <= whole.corrections.slots.size
  claim every index, slot in part.corrections.slots {
    slot is none or whole.corrections.slots[index] == slot
  }

  slots = part.corrections.slots
  prove every index in 0..slots.size {
    slots[index] is none or whole.corrections.slots.get(index) == some(slots[index])
  } by {
    if slots[index] is some(stored) { prove part.holds(:correction(stored)) }
  }
}

proof fn haul_is_within(part: Trip, whole: Trip, haul: HaulNumber) {
  require every message: Message {
    if part.holds(message) and message is not :withdrawal { whole.holds(message) }
  }

  claim if part.has_begun(haul) {
    whole.has_begun(haul)
      and part.hauls[haul - 1].parts.size == whole.hauls[haul - 1].parts.size
      and every index, slot in part.hauls[haul - 1].parts {
        slot is none or slot == whole.hauls[haul - 1].parts[index]
      }
  }

  if part.has_begun(haul) {
    slots = part.hauls[haul - 1].parts
    prove every index in 0..slots.size {
      slots[index] is none
        or (whole.has_begun(haul)
          and whole.hauls[haul - 1].parts.size == slots.size
          and whole.hauls[haul - 1].parts[index] == slots[index])
    } by {
      if slots[index] is some(catches) {
        prove part.holds(:fragment(Fragment {
          haul,
          part: index + 1,
          part_count: slots.size,
          catches,
        }))
      }
    }
  }
}

proof fn trip_has_a_row(record: Trip, id: TripId) {
  require not record.has_same_records(Trip.new())
  claim trip_rows(id, record).size > 0
}
