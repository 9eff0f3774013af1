// An array that remembers what each of its mirrors hasn't received, and plans the cheapest
// transfers that bring one up to date.
//
//     var row = DirtyArray.new(List.filled(16, u8(0)))
//     display = row.add_mirror(Costs { per_transfer: 4, per_item: 1, max_length: 8 })
//     row.set(3, 255)
//     for transfer in row.plan(display).transfers {
//       was_sent = send(transfer.start, transfer.values)
//       if was_sent { row.acknowledge(transfer.ticket) } else { row.report_failure(transfer.ticket) }
//     }

pub module

import ./ledger { Ledger, Outcome }
import ./planner

pub type Cost = planner.Cost
pub type Length = planner.Length
pub type Costs = planner.Costs
pub type Status = ledger.Status

// Use a MirrorId or a Ticket only with the array that it came from, since nothing ties it to that.
pub type MirrorId { number: Size }
pub type Ticket { pub readonly mirror: MirrorId, number: Size }

pub MirrorId is Equal
pub Ticket is Equal

// The values are copied when the transfer is planned, so later writes don't change them.
pub data Transfer<T: Owned> { ticket: Ticket, start: Size, values: List<T> }

// The transfers are in ascending order, and don't overlap.
pub data Plan<T: Owned> { transfers: List<Transfer<T>>, cost: i128 }

// A call that fails has changed nothing.
pub type Problem = out_of_range | unknown_mirror | not_under_way

Problem is Shown {
  fn text(self) -> Text {
    match self {
      :out_of_range => "the position is outside the array"
      :unknown_mirror => "the array has no such mirror"
      :not_under_way => "the transfer isn't under way"
    }
  }
}

type Mirror { costs: Costs, ledger: Ledger }

pub type DirtyArray<T: Owned + Copy + Equal> {
  pub readonly items: List<T>,
  mirrors: Map<MirrorId, Mirror>,
  mirrors_added: Size,
}

// Returns an array of these items, with no mirrors. Its size never changes.
pub fn DirtyArray.new(take items: List<T>) -> DirtyArray<T> {
  DirtyArray { items, mirrors: Map(), mirrors_added: 0 }
}

// Adds a mirror. Every position starts dirty, unless you say that it already holds the items.
pub fn DirtyArray.add_mirror(edit self, costs: Costs, is_up_to_date: Bool = false) -> MirrorId {
  var fresh = Ledger.new(@items.size)
  if not is_up_to_date { fresh.mark_all_dirty() }
  mirror = MirrorId { number: @mirrors_added }
  @mirrors[mirror] = Mirror { costs, ledger: fresh }
  @mirrors_added += 1
  mirror
}

// Forgets a mirror, along with any of its transfers that are under way.
pub fn DirtyArray.remove_mirror(edit self, mirror: MirrorId) fails Problem {
  if @mirrors.swap_remove(mirror) is none { fail :unknown_mirror }
}

// Dirties every position for one mirror, as when it has restarted and lost what it held.
// Transfers that are under way still have to be reported on.
pub fn DirtyArray.mark_all_dirty(edit self, mirror: MirrorId) fails Problem {
  edit found = @mirrors.get(mirror) else fail :unknown_mirror
  found.ledger.mark_all_dirty()
}

// Stores a value and dirties its position for every mirror, unless it equals the one that's there.
pub fn DirtyArray.set(edit self, position: Int, take value: T) fails Problem {
  if not 0 <= position < @items.size { fail :out_of_range }
  if @items[position] == value { return }
  @items[position] = value
  for _, edit mirror in @mirrors { mirror.ledger.mark_dirty(position) }
}

// Sets the positions from `start` on. Only those whose values change become dirty, so you can write
// a whole frame and have just the difference sent.
pub fn DirtyArray.write(edit self, start: Int, values: [T]) fails Problem {
  if not 0 <= start <= @items.size - values.size { fail :out_of_range }
  for offset, value in values { @set(start + offset, value) }
}

// Returns the cheapest transfers that cover the mirror's dirty positions, and puts them under way.
// Each has to be passed to `acknowledge` or `report_failure`, since no later plan repeats it.
pub fn DirtyArray.plan(edit self, mirror: MirrorId) -> Plan<T> fails Problem {
  edit found = @mirrors.get(mirror) else fail :unknown_mirror
  first_number = found.ledger.next_number
  cover = found.ledger.plan(found.costs)
  var transfers = List<Transfer<T>>()
  for index, range in cover.ranges {
    transfers.push(Transfer {
      ticket: Ticket { mirror, number: first_number + index },
      start: range.start,
      values: copy @items[range.start..range.end],
    })
  }

  Plan { transfers, cost: cover.cost }
}

// Records that a transfer has reached its mirror. If transfers from several plans are under way,
// report on them in the order in which they got there, since the last to arrive wins.
pub fn DirtyArray.acknowledge(edit self, ticket: Ticket) fails Problem {
  @report(ticket, :delivered)
}

// Records that a transfer has failed, and can no longer reach its mirror. It may have garbled any
// of its range, so all of that becomes dirty, apart from what another transfer is still bringing.
pub fn DirtyArray.report_failure(edit self, ticket: Ticket) fails Problem {
  @report(ticket, :failed)
}

fn DirtyArray.report(edit self, ticket: Ticket, outcome: Outcome) fails Problem {
  edit found = @mirrors.get(ticket.mirror) else fail :unknown_mirror
  if not found.ledger.report(ticket.number, outcome) { fail :not_under_way }
}

pub fn DirtyArray.status(self, mirror: MirrorId, position: Int) -> Status fails Problem {
  found = @mirrors.get(mirror) else fail :unknown_mirror
  if not 0 <= position < @items.size { fail :out_of_range }
  found.ledger.status(position)
}

// Returns true if nothing is dirty and no transfer is under way, so the mirror holds the items.
pub fn DirtyArray.is_up_to_date(self, mirror: MirrorId) -> Bool fails Problem {
  found = @mirrors.get(mirror) else fail :unknown_mirror
  found.ledger.is_up_to_date()
}

// Returns the tickets that haven't been reported on, oldest first. If a link drops, fail them all.
pub fn DirtyArray.tickets_under_way(self, mirror: MirrorId) -> List<Ticket> fails Problem {
  found = @mirrors.get(mirror) else fail :unknown_mirror
  found.ledger.numbers_under_way().map(number => Ticket { mirror, number })
}
