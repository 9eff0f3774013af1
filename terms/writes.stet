// The terms for what a write or a reading changes.
part of dirtyarray

// The values that differ from the old items are stored, and dirty for every mirror. Nothing else
// has changed.
spec fn DirtyArray.has_written(self, start: Int, values: [T], before: DirtyArray<T>) -> Bool {
  @has_stored(start, values, before)
    and every mirror: MirrorId { @owes_changes_to(mirror, start, values, before) }
}

// The same, but this says nothing of the mirror that the values came from.
spec fn DirtyArray.has_written_for_others(
  self,
  mirror: MirrorId,
  start: Int,
  values: [T],
  before: DirtyArray<T>,
) -> Bool {
  @has_stored(start, values, before) and every other: MirrorId {
    other == mirror or @owes_changes_to(other, start, values, before)
  }
}

spec fn DirtyArray.has_stored(self, start: Int, values: [T], before: DirtyArray<T>) -> Bool {
  @items.size == before.items.size and every position, item in @items {
    is_changed = before.would_change(position, start, values)
    identical(item, if is_changed { values[position - start] } else { before.items[position] })
  }
}

spec fn DirtyArray.owes_changes_to(
  self,
  mirror: MirrorId,
  start: Int,
  values: [T],
  before: DirtyArray<T>,
) -> Bool {
  @mirrors.has(mirror) == before.mirrors.has(mirror)
    and if @mirrors.get(mirror) is some(now) and before.mirrors.get(mirror) is some(was) {
      now.costs == was.costs
        and now.ledger.has_same_transfers(was.ledger)
        and every position in 0..@items.size {
          now.ledger.dirty.has(position)
            == (was.ledger.dirty.has(position) or before.would_change(position, start, values))
        }
    }
}

spec fn DirtyArray.would_change(self, position: Int, start: Int, values: [T]) -> Bool {
  0 <= position < @items.size
    and 0 <= position - start < values.size
    and @items[position] != values[position - start]
}

// None of these positions is dirty for the mirror, and the rest are dirty just if they were. A
// value that it wasn't known to have is clean, and outdates every transfer so far. The other
// positions go on waiting for the same transfers.
spec fn DirtyArray.has_adopted(
  self,
  mirror: MirrorId,
  start: Int,
  values: [T],
  before: DirtyArray<T>,
) -> Bool {
  every position in 0..@items.size {
    is_given = 0 <= position - start < values.size
    was_dirty = before.is_dirty(mirror, position)
    @is_dirty(mirror, position) == (was_dirty and not is_given)
      and if is_given and (was_dirty or before.would_change(position, start, values)) {
        @is_clean(mirror, position)
          and @carrier_of(mirror, position) is some(carrier)
          and not before.has_used_number(carrier)
      } else {
        @carrier_of(mirror, position) == before.carrier_of(mirror, position)
      }
  }
}

// Each value that differs at a clean position is stored, and dirty for every other mirror. It stays
// clean for this one, and outdates every transfer so far. Nothing changes at the other positions.
spec fn DirtyArray.has_read(
  self,
  mirror: MirrorId,
  start: Int,
  values: [T],
  before: DirtyArray<T>,
) -> Bool {
  @items.size == before.items.size and every position, item in @items {
    if before.is_clean(mirror, position) and before.would_change(position, start, values) {
      identical(item, values[position - start])
        and @is_clean(mirror, position)
        and @carrier_of(mirror, position) is some(carrier)
        and not before.has_used_number(carrier)
        and every other: MirrorId {
          if other != mirror and @mirrors.has(other) {
            @is_dirty(other, position)
              and @carrier_of(other, position) == before.carrier_of(other, position)
          }
        }
    } else {
      @is_unchanged_at(position, before)
    }
  }
}

// The position has the same item, and is dirty or waits for the same transfer for every mirror.
internal spec fn DirtyArray.is_unchanged_at(self, position: Int, before: DirtyArray<T>) -> Bool {
  identical(@items.get(position), before.items.get(position)) and every mirror: MirrorId {
    @is_dirty(mirror, position) == before.is_dirty(mirror, position)
      and @is_clean(mirror, position) == before.is_clean(mirror, position)
      and @carrier_of(mirror, position) == before.carrier_of(mirror, position)
  }
}
