// A snapshot is the shortest series of events that builds the same Gate, so loading one goes
// through the same rules as running does.
part of gate

pub type Row = received(TripId, Message) | released(validator: Name)
pub Row is Bytes

// ## The rows that a snapshot has

spec fn Gate.rows(self) -> [Row] { @rows_of(@snapshot_order()) }

// Released and withdrawn trips come first, so that each is alone in the queue when it leaves again.
spec fn Gate.snapshot_order(self) -> [TripId] {
  @released_ids(@released.size) + @withdrawn + @queue() + @held_ids()
}

// The trips that were released to the first `count` validators.
spec fn Gate.released_ids(self, count: Int) -> [TripId] {
  @released.entry_list()[..count.clamp(0, @released.size)].flat_map(entry => entry.value)
}

spec fn Gate.held_ids(self) -> [TripId] { keys_in(@held.entries()) }

spec fn Gate.rows_of(self, ids: [TripId]) -> [Row] {
  ids.flat_map(id => trip_rows(id, @record(id)))
}

// The conflicts follow the records, so that each meets whatever it disagreed with. A withdrawal
// comes last, since the trip takes nothing after it.
spec fn trip_rows(id: TripId, record: Trip) -> [Row] {
  opaque
  received_rows(id, stored_messages(record))
    + (if record.released_to is some(validator) { [Row.released(validator)] } else { [] })
    + received_rows(id, record.conflicts)
    + (if record.is_withdrawn { [Row.received(id, :withdrawal)] } else { [] })
}

spec fn stored_messages(record: Trip) -> [Message] {
  fragments_of(record.hauls)
    + (if record.declaration is some(declared) { [Message.declaration(declared)] } else { [] })
    + corrections_in(record.corrections.slots)
}

spec fn corrections_in(slots: [Correction?]) -> [Message] {
  slots.filter_map(slot => slot).map(correction => Message.correction(correction))
}

spec fn received_rows(id: TripId, messages: [Message]) -> [Row] {
  messages.map(message => Row.received(id, message))
}

spec fn fragments_of(hauls: [Frozen<Haul>]) -> [Message] {
  last = hauls.last() else return []
  number = HaulNumber.of(hauls.size) else return []
  fragments_of(hauls[..hauls.size - 1]) + first_fragments(last, number, last.parts.size)
}

// The fragments that have arrived of a haul's first `count` parts.
spec fn first_fragments(begun: Haul, haul: HaulNumber, count: Int) -> [Message] {
  slot = begun.parts.get(count - 1) else return []
  earlier = first_fragments(begun, haul, count - 1)
  catches = slot else return earlier
  earlier + [:fragment(Fragment { haul, part: count, part_count: begun.parts.size, catches })]
}

// ## Saving and loading

pub Gate is state_machine.InRows {
  Row = Row

  fn each_row(self, save: fn(take Row)) {
    claim written() == @rows()

    spec var done = 0
    for _, ids in @released {
      invariant 0 <= done <= @released.size and _rest.size() == @released.size - done
      invariant written() == @rows_of(@released_ids(done))

      @save_trips(ids, save)
      spec done += 1
    }

    @save_trips(@withdrawn, save)

    spec closed = @released_ids(@released.size) + @withdrawn
    for at, id in @ready {
      invariant written() == @rows_of(closed + @queue()[..at])

      save_trip(id, @trips[id], save)
    }

    spec var held: [TripId] = []
    for entry in @held.iter() {
      invariant @held_ids() == held + keys_in(_rest.entries())
      invariant written() == @rows_of(closed + @queue() + held)

      save_trip(entry.key, @trips[entry.key], save)
      spec held = held + [entry.key]
    }

    prove held == @held_ids()
    prove written() == @rows_of(closed + @queue() + held)
  }

  fn restore(edit self, row: Row) {
    match row {
      :received(id, message) => _ = @receive(id, message)
      :released(validator) => _ = @release_next(validator) else panic("a released trip is complete")
    }
  }
}

fn Gate.save_trips(self, ids: [TripId], save: fn(take Row)) {
  claim written() == @rows_of(ids)

  for at, id in ids {
    invariant written() == @rows_of(ids[..at])

    save_trip(id, @trips[id], save)
  }
}

fn save_trip(id: TripId, record: Trip, save: fn(take Row)) {
  claim written() == trip_rows(id, record)

  for index, each in record.hauls {
    invariant written() == received_rows(id, fragments_of(record.hauls[..index]))

    save_haul(id, each, index + 1, save)
  }

  if record.declaration is some(declared) { _ = write(:received(id, :declaration(declared)), save) }
  save_corrections(id, record.corrections.slots, save)
  if record.released_to is some(validator) { _ = write(:released(validator), save) }
  spec before = written()
  for index, message in record.conflicts {
    invariant written() == before + received_rows(id, record.conflicts[..index])

    _ = write(:received(id, message), save)
  }

  if record.is_withdrawn { _ = write(:received(id, :withdrawal), save) }
}

fn save_haul(id: TripId, begun: Haul, haul: HaulNumber, save: fn(take Row)) {
  claim written() == received_rows(id, first_fragments(begun, haul, begun.parts.size))

  for index, part in begun.parts {
    invariant written() == received_rows(id, first_fragments(begun, haul, index))

    if part is none { continue }
    _ = write(:received(id, :fragment(begun.fragment(haul, index + 1))), save)
  }
}

fn save_corrections(id: TripId, slots: [Correction?], save: fn(take Row)) {
  claim written() == received_rows(id, corrections_in(slots))

  for index, slot in slots {
    invariant written() == received_rows(id, corrections_in(slots[..index]))

    if slot is some(correction) { _ = write(:received(id, :correction(correction)), save) }
  }
}

// A claim can't see the calls of a closure. So always call `save` through this, or the proofs won't
// know of the row.
fn write(take row: Row, save: fn(take Row)) -> ProofOnly<Row> {
  claim result == old row

  noted: ProofOnly<Row> = proof_only(row)
  save(row)
  noted
}

spec fn written() -> [Row] { write.calls.filter_map(call => call.result) }
