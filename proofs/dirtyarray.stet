// Why what a ledger says of numbers is true of tickets. None of this is compiled.
part of dirtyarray

proof fn idle_means_no_numbers<T: Owned + Copy + Equal>(array: DirtyArray<T>, mirror: MirrorId) {
  claim every number: Size {
    array.is_under_way(Ticket { mirror, number })
      == (array.mirrors.get(mirror) is some(found) and found.ledger.under_way.has(number))
  }
}

// The ledger has put the ranges under way by number, and the transfers have those numbers in turn.
// So a number says which transfer is meant, which the prover can't guess.
proof fn tickets_follow_numbers<T: Owned + Copy + Equal>(
  before: DirtyArray<T>,
  after: DirtyArray<T>,
  mirror: MirrorId,
  ranges: [Range],
  transfers: [Transfer<T>],
) {
  require before.mirrors.has(mirror), after.mirrors.has(mirror)

  spec was = before.mirrors[mirror].ledger
  spec now = after.mirrors[mirror].ledger
  spec first = was.next_number

  require after.differs_only_in(mirror, before), now.has_put_under_way(ranges, was)
  require planner.are_in_order(ranges),
    are_transfers_for(transfers, ranges, after.items, mirror, first)

  claim after.has_new_tickets(mirror, transfers, before)
  claim after.keeps_older_transfers(mirror, before)
  claim every position in 0..after.items.size {
    if before.is_taken(mirror, position, after) {
      any transfer in transfers { after.is_waiting_for(transfer.ticket, position) }
    }
  }

  // The older numbers keep their ranges.
  prove every number: Size {
    if number < first { now.under_way.get(number) == was.under_way.get(number) }
  }

  // A position that was taken waits for the transfer with its carrier's number.
  prove every position, carrier in now.carriers {
    if was.dirty.has(position) and not now.dirty.has(position) {
      0 <= carrier - first < transfers.size
        and after.is_waiting_for(transfers[carrier - first].ticket, position)
    }
  }

  // The ranges don't overlap, so none has a position whose carrier is a later one.
  prove every k, range in ranges {
    every position in range.start..range.end { now.carriers[position] <= first + k }
  }

  // A ticket that's newly under way belongs to the transfer with its number.
  prove every ticket: Ticket {
    if after.is_under_way(ticket) and not before.is_under_way(ticket) {
      0 <= ticket.number - first < transfers.size
        and transfers[ticket.number - first].ticket == ticket
    }
  }
}
