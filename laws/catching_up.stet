// One more plan always brings a mirror up to date.
part of proved

// Whatever has happened before, a mirror catches up once the transfers under way have ended, in
// either way, and one more plan has arrived. None of these calls is refused.
pub fn catch_up(edit array: DirtyArray<Int>, mirror: MirrorId, lost: [Ticket]) -> Bool {
  proved require array.has_mirror(mirror)
  claim succeeds and result

  end_transfers(edit array, mirror, lost)
  deliver_plan(edit array, mirror)
  array.is_up_to_date(mirror)
}

fn end_transfers(edit array: DirtyArray<Int>, mirror: MirrorId, lost: [Ticket]) {
  proved require array.has_mirror(mirror)
  claim succeeds and array.has_mirror(mirror) and array.is_idle(mirror)

  tickets = array.tickets_under_way(mirror)
  for done, ticket in tickets {
    invariant array.has_mirror(mirror) and awaits_only(array, mirror, tickets, done)

    if lost.has(ticket) { array.report_failure(ticket) } else { array.acknowledge(ticket) }
  }
}

fn deliver_plan(edit array: DirtyArray<Int>, mirror: MirrorId) {
  proved require array.has_mirror(mirror) and array.is_idle(mirror)
  claim succeeds and array.has_mirror(mirror) and array.is_idle(mirror)
  claim every position in 0..array.items.size { not array.is_dirty(mirror, position) }

  tickets = array.plan(mirror).transfers.map(transfer => transfer.ticket)
  for done, ticket in tickets {
    invariant array.has_mirror(mirror) and awaits_only(array, mirror, tickets, done)
    invariant every k in done..tickets.size { array.is_current(tickets[k]) }

    // No transfer is outdated, so acknowledging one dirties nothing.
    invariant every position in 0..array.items.size { not array.is_dirty(mirror, position) }

    array.acknowledge(ticket)
  }
}

// The mirror's transfers that are under way are those from tickets[done] on, each listed once.
spec fn awaits_only(
  array: DirtyArray<Int>,
  mirror: MirrorId,
  tickets: [Ticket],
  done: Size,
) -> Bool {
  (every k in done..tickets.size {
    tickets[k].mirror == mirror
      and array.is_under_way(tickets[k])
      and every earlier in 0..k { tickets[earlier] != tickets[k] }
  })
    and every ticket: Ticket {
      if ticket.mirror == mirror and array.is_under_way(ticket) {
        any k in done..tickets.size { tickets[k] == ticket }
      }
    }
}
