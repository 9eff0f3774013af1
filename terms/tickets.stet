// The terms for tickets, and for the transfers that they stand for. A user's claims can name the
// `pub` ones.
part of dirtyarray

pub spec fn DirtyArray.is_under_way(self, ticket: Ticket) -> Bool { @range_of(ticket) is not none }

// None of the mirror's transfers is under way.
pub spec fn DirtyArray.is_idle(self, mirror: MirrorId) -> Bool {
  every ticket: Ticket { not (ticket.mirror == mirror and @is_under_way(ticket)) }
}

spec fn DirtyArray.range_of(self, ticket: Ticket) -> Range? {
  found = @mirrors.get(ticket.mirror) else return none
  if found.ledger.under_way.get(ticket.number) is some(range) { range } else { none }
}

internal spec fn DirtyArray.is_in_range(self, ticket: Ticket, position: Int) -> Bool {
  @range_of(ticket) is some(range) and range.start <= position < range.end
}

// The ticket's number has gone to a transfer or to a change from its mirror, so no later plan can
// have it.
internal spec fn DirtyArray.has_used_number(self, ticket: Ticket) -> Bool {
  @mirrors.get(ticket.mirror) is some(found) and ticket.number < found.ledger.next_number
}

// What last took the position from dirty. That's a planned transfer, or else a change that came
// from the mirror, which is numbered like a transfer that has already arrived. So this can be a
// ticket that nobody was given, as it also is before there has been either. Such a one is never
// under way.
internal spec fn DirtyArray.carrier_of(self, mirror: MirrorId, position: Int) -> Ticket? {
  found = @mirrors.get(mirror) else return none
  number = found.ledger.carriers.get(position) else return none
  Ticket { mirror, number }
}

// The position was dirty when this transfer was planned, and hasn't been since.
spec fn DirtyArray.is_waiting_for(self, ticket: Ticket, position: Int) -> Bool {
  found = @mirrors.get(ticket.mirror) else return false
  @is_in_range(ticket, position)
    and not found.ledger.dirty.has(position)
    and found.ledger.carriers.get(position) == ticket.number
}

// The transfer has the position, but that has a newer carrier: a later transfer, or a change that
// came from the mirror. So this one's value there may be old.
spec fn DirtyArray.is_outdated(self, ticket: Ticket, position: Int) -> Bool {
  found = @mirrors.get(ticket.mirror) else return false
  @is_in_range(ticket, position)
    and found.ledger.carriers.get(position) is some(carrier)
    and ticket.number < carrier
}

internal spec fn DirtyArray.is_current(self, ticket: Ticket) -> Bool {
  every position in 0..@items.size { not @is_outdated(ticket, position) }
}

// The transfer was planned for this mirror. While it's under way, the array knows its range, and
// it has the present value of each position unless the array knows that it may not.
internal spec fn DirtyArray.accounts_for(self, mirror: MirrorId, transfer: Transfer<T>) -> Bool {
  found = @mirrors.get(mirror) else return false
  transfer.ticket.mirror == mirror
    and transfer.ticket.number < found.ledger.next_number
    and if found.ledger.under_way.get(transfer.ticket.number) is some(range) {
      range.start == transfer.start
        and range.end == transfer.start + transfer.values.size
        and range.end <= @items.size
        and every position in range.start..range.end {
          found.ledger.dirty.has(position)
            or transfer.ticket.number < found.ledger.carriers[position]
            or identical(transfer.values[position - range.start], @items[position])
        }
    }
}

// No transfer has been put under way or ended, and no ticket can be issued again.
spec fn DirtyArray.has_same_tickets(self, before: DirtyArray<T>) -> Bool {
  every ticket: Ticket {
    @range_of(ticket) == before.range_of(ticket)
      and if before.has_used_number(ticket) { @has_used_number(ticket) }
  }
}

// This transfer isn't under way any more, and the others are as they were.
spec fn DirtyArray.has_ended(self, ticket: Ticket, before: DirtyArray<T>) -> Bool {
  not @is_under_way(ticket) and every other: Ticket {
    other == ticket
      or (@range_of(other) == before.range_of(other)
        and @is_current(other) == before.is_current(other))
  }
}

// Each transfer has a new ticket of its own, and none is outdated by another. Those tickets are
// under way, and no other has been put under way or dropped.
spec fn DirtyArray.has_new_tickets(
  self,
  mirror: MirrorId,
  transfers: [Transfer<T>],
  before: DirtyArray<T>,
) -> Bool {
  (every j, transfer in transfers {
    not before.is_under_way(transfer.ticket)
      and (every i in 0..j { transfers[i].ticket.number < transfer.ticket.number })
      and @accounts_for(mirror, transfer)
      and @is_current(transfer.ticket)
  })
    and every ticket: Ticket {
      @is_under_way(ticket)
        == (before.is_under_way(ticket) or any transfer in transfers { transfer.ticket == ticket })
    }
}

// Older transfers keep their numbers and ranges, and the array still accounts for their values.
spec fn DirtyArray.keeps_older_transfers(self, mirror: MirrorId, before: DirtyArray<T>) -> Bool {
  (every ticket: Ticket {
    if before.has_used_number(ticket) {
      @has_used_number(ticket) and @range_of(ticket) == before.range_of(ticket)
    }
  })
    and every earlier: Transfer<T> {
      if before.accounts_for(mirror, earlier) { @accounts_for(mirror, earlier) }
    }
}
