// An array that remembers what each of its mirrors hasn't received, and plans the cheapest
// transfers that bring one up to date.
//
//     var row = DirtyArray.new(List.filled(16, u8(0)))
//     display = row.add_mirror(Costs { per_transfer: 4, per_item: 1, max_length: 8 })
//     row.set(3, 255)
//     for transfer in row.plan(display).transfers {
//       was_sent = send(transfer.start, transfer.values)
//       if was_sent { row.acknowledge(transfer.ticket) } else { row.report_failure(transfer.ticket) }
//     }

pub module

must only panic explicitly
must terminate

import ./ledger { Ledger, Outcome }
import ./line
import ./planner { Range, Totals }

// The claims below are written in these terms, which are never compiled.
part terms/mirrors, terms/plans, terms/tickets, terms/writes
part proofs/dirtyarray

pub type Cost = planner.Cost
pub type Length = planner.Length
pub type Costs = planner.Costs
pub type Status = ledger.Status

// The number tells an array's mirrors apart. The stamp is random, so that another array doesn't
// take this id, or a ticket that holds it, for one of its own.
pub type MirrorId { number: Size, stamp: Int }
pub type Ticket { pub readonly mirror: MirrorId, internal readonly number: Size }

pub MirrorId is Equal
pub Ticket is Equal

// The values are copied when the transfer is planned, so later writes don't change them.
pub data Transfer<T: Owned> { ticket: Ticket, start: Size, values: List<T> }

// The transfers are in ascending order, and don't overlap. `left` is how many positions are still
// dirty because the budget didn't reach them.
pub data Plan<T: Owned> { transfers: List<Transfer<T>>, cost: i128, left: Size = 0 }

// A call that fails has changed nothing.
pub type Problem = out_of_range | unknown_mirror | not_under_way | budget_too_small

Problem is Shown {
  fn text(self) -> Text {
    match self {
      :out_of_range => "the position is outside the array"
      :unknown_mirror => "the array has no such mirror"
      :not_under_way => "the transfer isn't under way"
      :budget_too_small => "the budget is below 0, or can't pay for one position"
    }
  }
}

type Mirror { costs: Costs, ledger: Ledger }

// An array can't be copied, since a copy would share its mirrors and not know what they were sent
// afterward. To undo, or to start a second array, copy its items.
pub unique type DirtyArray<T: Owned + Copy + Equal> {
  pub readonly items: List<T>,
  mirrors: Map<MirrorId, Mirror>,
  mirrors_added: Size,
}
  claim every id, mirror in @mirrors {
    id.number < @mirrors_added and mirror.ledger.carriers.size == @items.size
  }
  // A mirror keeps the costs that it was added with, and its id is never given to another.
  claim every pub method {
    @mirrors_added >= old @mirrors_added and every id: MirrorId {
      if @mirrors.has(id) and id.number < old @mirrors_added {
        @costs_of(id) == (old self).costs_of(id)
      }
    }
  }
  claim every pub method except [remove_mirror] {
    every id: MirrorId {
      if (old @mirrors).has(id) { @mirrors.has(id) }
    }
  }
  // Only a plan moves a resume point.
  claim every pub method except [plan] {
    every id: MirrorId {
      if @mirrors.has(id) and (old @mirrors).has(id) {
        @resume_point(id) == (old self).resume_point(id)
      }
    }
  }
  // No method changes an item behind a mirror's back, apart from the one that the value came from.
  claim every pub method except [write_from, record_reading] {
    @items.size == old @items.size and every position, item in @items {
      identical(item, (old @items)[position]) or every id: MirrorId {
        if @mirrors.has(id) { @is_dirty(id, position) }
      }
    }
  }
  // What's waiting to be sent isn't forgotten, unless you say that the device's own value wins. So
  // a write made after a transfer was planned stays dirty when that transfer is acknowledged.
  claim every pub method except [plan, write_from, remove_mirror] {
    every id: MirrorId {
      every position in 0..@items.size {
        if (old self).is_dirty(id, position) { @is_dirty(id, position) }
      }
    }
  }
  // A call that's refused changes nothing.
  claim every pub method except [add_mirror] {
    if fails { identical(self, old self) }
  }

// Returns an array of these items, with no mirrors. Its size never changes.
pub fn DirtyArray.new(take items: List<T>) -> DirtyArray<T> {
  claim never panics
  claim identical(result.items, old items) and result.mirrors.is_empty()

  DirtyArray { items, mirrors: Map(), mirrors_added: 0 }
}

// Adds a mirror. Every position starts dirty, unless you say that it already holds the items.
pub fn DirtyArray.add_mirror(edit self, costs: Costs, is_up_to_date: Bool = false) -> MirrorId
    uses Random.below {
  claim never panics except [ledger.number_after]
  claim not (old @mirrors).has(result) and @costs_of(result) == costs
  claim every position in 0..@items.size {
    if is_up_to_date { @is_clean(result, position) } else { @is_dirty(result, position) }
  }

  claim @is_idle(result) and @resume_point(result) == 0 and @differs_only_in(result, old self)
  claim last Random.below(Int.max_value()) returned drawn and result.stamp == drawn

  var fresh = Ledger.new(@items.size)
  if not is_up_to_date { fresh.mark_all_dirty() }
  mirror = MirrorId { number: @mirrors_added, stamp: Random.below(Int.max_value()) }
  @mirrors[mirror] = Mirror { costs, ledger: fresh }
  @mirrors_added = ledger.number_after(@mirrors_added)
  mirror
}

// Forgets a mirror, along with any of its transfers that are under way.
pub fn DirtyArray.remove_mirror(edit self, mirror: MirrorId) fails Problem {
  claim never panics
  claim if (old @mirrors).has(mirror) { succeeds } else { fails :unknown_mirror }
  claim not @mirrors.has(mirror) and @differs_only_in(mirror, old self)

  if @mirrors.swap_remove(mirror) is none { fail :unknown_mirror }
}

// Dirties every position for one mirror, as when it has restarted and lost what it held.
// Transfers that are under way still have to be reported on.
pub fn DirtyArray.mark_all_dirty(edit self, mirror: MirrorId) fails Problem {
  claim never panics
  claim if (old @mirrors).has(mirror) { succeeds } else { fails :unknown_mirror }
  claim if succeeds {
    every position in 0..@items.size { @is_dirty(mirror, position) }
  }

  claim @has_same_tickets(old self) and @differs_only_in(mirror, old self)

  edit found = @mirrors.get(mirror) else fail :unknown_mirror
  found.ledger.mark_all_dirty()
}

// Stores a value and dirties its position for every mirror, unless it equals the one that's there.
pub fn DirtyArray.set(edit self, position: Int, take value: T) fails Problem {
  claim never panics
  claim if 0 <= position < old @items.size { succeeds } else { fails :out_of_range }
  claim if succeeds and (old @items)[position] == old value { identical(self, old self) }
  claim if succeeds { @has_written(position, [old value], old self) }

  if not 0 <= position < @items.size { fail :out_of_range }
  if @items[position] == value { return }
  @items[position] = value
  for _, edit mirror in @mirrors { mirror.ledger.mark_dirty(position) }
}

// Sets the positions from `start` on. Only those whose values change become dirty, so you can write
// a whole frame and have just the difference sent.
pub fn DirtyArray.write(edit self, start: Int, values: [T]) fails Problem {
  claim never panics
  claim if 0 <= start <= old @items.size - values.size { succeeds } else { fails :out_of_range }
  claim if succeeds { @has_written(start, values, old self) }

  if not 0 <= start <= @items.size - values.size { fail :out_of_range }
  for offset, value in values { @set(start + offset, value) }
}

// Writes a change that this mirror's device has made, or adopts what it holds. It's an ordinary
// write for every other mirror, and leaves none of these positions dirty for this one. So it
// replaces any write that the device hasn't received. Polled values and echoes go to
// `record_reading` instead.
//
// A transfer that's still under way may land on them with older values. If so, they become dirty
// when it's reported on, so report on what has already arrived before you call this.
pub fn DirtyArray.write_from(edit self, mirror: MirrorId, start: Int, values: [T]) fails Problem {
  spec before = old self

  claim never panics except [ledger.number_after]
  claim if not before.mirrors.has(mirror) {
    fails :unknown_mirror
  } else if 0 <= start <= before.items.size - values.size {
    succeeds
  } else {
    fails :out_of_range
  }

  // The values are stored, and owed to every other mirror, just as by `write`.
  claim if succeeds { @has_written_for_others(mirror, start, values, before) }

  // Nothing becomes dirty for this mirror, and just these positions stop being so.
  claim if succeeds { @has_adopted(mirror, start, values, before) }
  claim @has_same_tickets(before)

  if not @mirrors.has(mirror) { fail :unknown_mirror }
  @write(start, values)
  if values.is_empty() { return }
  @mirrors[mirror].ledger.mark_held(Range { start, end: start + values.size })
}

// Takes in values that this mirror's device holds now, such as those that it was polled for or has
// echoed. Each is written from the mirror, unless its position is dirty or under way there. Those
// are skipped, since the device may just not have caught up.
//
// What a transfer has left at a clean position looks like a change, so report on what has already
// arrived before you poll.
pub fn DirtyArray.record_reading(edit self, mirror: MirrorId, start: Int, values: [T])
    fails Problem {
  spec before = old self

  claim never panics except [ledger.number_after]
  claim if not before.mirrors.has(mirror) {
    fails :unknown_mirror
  } else if 0 <= start <= before.items.size - values.size {
    succeeds
  } else {
    fails :out_of_range
  }

  // A value that's still owed to the device isn't replaced or canceled, for any mirror.
  claim every position in 0..@items.size {
    before.is_clean(mirror, position) or @is_unchanged_at(position, before)
  }

  // The device isn't sent anything because it was read.
  claim every position in 0..@items.size {
    @is_dirty(mirror, position) == before.is_dirty(mirror, position)
      and @is_clean(mirror, position) == before.is_clean(mirror, position)
  }

  // Each value that differs at a clean position is stored, and owed to every other mirror.
  claim if succeeds { @has_read(mirror, start, values, before) }
  claim @has_same_tickets(before)

  // Reading the whole of a device that's up to date is an ordinary write for every other mirror.
  claim if succeeds and (every position in 0..@items.size { before.is_clean(mirror, position) }) {
    @has_written_for_others(mirror, start, values, before)
  }

  if not @mirrors.has(mirror) { fail :unknown_mirror }
  if not 0 <= start <= @items.size - values.size { fail :out_of_range }
  for offset, value in values {
    // If a program in this project never makes this call, `stet prove` lists this line as "Not
    // proved" for that program, though it's proved for the others. So each of them makes it.
    invariant @has_read(mirror, start, values[..offset], before) and @has_same_tickets(before)

    position = start + offset
    if @items[position] != value and @status(mirror, position) == :clean {
      @write_from(mirror, position, values[offset..offset + 1])
    }
  }
}

// Returns the `cost` that a plan with no budget would have now, without putting anything under way.
pub fn DirtyArray.price(self, mirror: MirrorId) -> i128 fails Problem {
  claim never panics
  claim if @mirrors.has(mirror) { succeeds } else { fails :unknown_mirror }
  claim if succeeds and not @has_any_dirty(mirror) { result == 0 }
  claim if succeeds { @has_price(mirror, result) }

  found = @mirrors.get(mirror) else fail :unknown_mirror
  found.ledger.price(found.costs)
}

// Returns the cheapest transfers that cover the mirror's dirty positions, and puts them under way.
// Each has to be passed to `acknowledge` or `report_failure`, since no later plan repeats it.
//
// With a budget, it takes as many positions as that can pay for, and the rest stay dirty. It starts
// where the mirror's last plan stopped and goes round the array, so that each gets its turn.
pub fn DirtyArray.plan(edit self, mirror: MirrorId, budget: i128? = none) -> Plan<T> fails Problem {
  spec before = old self

  claim never panics except [ledger.number_after]
  claim if not before.mirrors.has(mirror) {
    fails :unknown_mirror
  } else if budget is some(limit) and before.is_too_small(mirror, limit) {
    fails :budget_too_small
  } else {
    succeeds
  }

  // The transfers are the cheapest that carry what's taken, and nothing is sent in vain.
  claim if succeeds {
    before.is_served_by(mirror, result, self)
      and before.is_cheapest(mirror, result, self)
      and every transfer in result.transfers { before.is_worth_sending(mirror, transfer) }
  }

  // It takes the front of the line: all of it, or as much as the budget can pay for.
  claim if succeeds { before.gives_front_to(mirror, result, self) }
  claim if succeeds { @has_left(mirror, result) }
  claim if succeeds and budget is some(limit) { before.fills_budget(mirror, result, limit, self) }
  claim if succeeds and budget is none { result.left == 0 }
  claim if succeeds and result.left == 0 { before.has_price(mirror, result.cost) }

  // A link never stalls in silence.
  claim if succeeds and before.has_any_dirty(mirror) { result.transfers.size > 0 }

  // What's taken is put under way with new tickets, and nothing else changes.
  claim if succeeds { @awaits_taken(mirror, result, before) }
  claim if succeeds { @has_new_tickets(mirror, result.transfers, before) }
  claim @keeps_older_transfers(mirror, before) and @differs_only_in(mirror, before)

  edit found = @mirrors.get(mirror) else fail :unknown_mirror
  if budget is some(limit) and limit < found.ledger.least_budget(found.costs) {
    fail :budget_too_small
  }

  first_number = found.ledger.next_number
  cover = found.ledger.plan(found.costs, budget)
  transfers = transfers_for(cover.ranges, @items, mirror, first_number)
  proof tickets_follow_numbers(before, self, mirror, cover.ranges, transfers)
  Plan { transfers, cost: cover.cost, left: found.ledger.dirty_count }
}

// Returns a transfer for each range, with a copy of its items. Their tickets are numbered in turn.
// Without `inline`, a plan runs about 1% more instructions.
inline fn transfers_for<T: Owned + Copy>(
  ranges: [Range],
  items: [T],
  mirror: MirrorId,
  first_number: Size,
) -> List<Transfer<T>> {
  proved require first_number + ranges.size <= 1 << 56
  proved require every range in ranges { range.end <= items.size }
  claim are_transfers_for(result, ranges, items, mirror, first_number)

  var transfers = List<Transfer<T>>()
  for index, range in ranges {
    transfers.push(Transfer {
      ticket: Ticket { mirror, number: first_number + index },
      start: range.start,
      values: copy items[range.start..range.end],
    })
  }

  transfers
}

// Records that a transfer has reached its mirror. If a later plan's transfer overtook it, report on
// that one first, since the last to arrive wins.
pub fn DirtyArray.acknowledge(edit self, ticket: Ticket) fails Problem {
  spec before = old self

  claim never panics
  claim fails == not before.is_under_way(ticket)
  claim if fails {
    if before.mirrors.has(ticket.mirror) { fails :not_under_way } else { fails :unknown_mirror }
  }

  claim @has_ended(ticket, before) and @differs_only_in(ticket.mirror, before)

  // What was waiting for this transfer becomes clean. Nothing else changes, except that a clean
  // position becomes dirty if the transfer may have put an older value there.
  claim every position in 0..@items.size {
    was_clean = before.is_clean(ticket.mirror, position)
    is_spoiled = was_clean and before.is_outdated(ticket, position)
    @is_clean(ticket.mirror, position)
        == (before.is_waiting_for(ticket, position) or (was_clean and not is_spoiled))
      and @is_dirty(ticket.mirror, position)
        == (before.is_dirty(ticket.mirror, position) or is_spoiled)
  }

  @report(ticket, :delivered)
}

// Records that a transfer has failed, and can no longer reach its mirror. It may have garbled any
// of its range, so all of that becomes dirty, apart from what a later transfer is still bringing.
pub fn DirtyArray.report_failure(edit self, ticket: Ticket) fails Problem {
  spec before = old self

  claim never panics
  claim fails == not before.is_under_way(ticket)
  claim if fails {
    if before.mirrors.has(ticket.mirror) { fails :not_under_way } else { fails :unknown_mirror }
  }

  claim @has_ended(ticket, before) and @differs_only_in(ticket.mirror, before)

  // Its range becomes dirty, apart from what's waiting for a later transfer. Nothing else changes.
  claim every position in 0..@items.size {
    was_clean = before.is_clean(ticket.mirror, position)
    is_spoiled = before.is_in_range(ticket, position)
      and (was_clean or not before.is_outdated(ticket, position))
    @is_clean(ticket.mirror, position) == (was_clean and not is_spoiled)
      and @is_dirty(ticket.mirror, position)
        == (before.is_dirty(ticket.mirror, position) or is_spoiled)
  }

  @report(ticket, :failed)
}

fn DirtyArray.report(edit self, ticket: Ticket, outcome: Outcome) fails Problem {
  edit found = @mirrors.get(ticket.mirror) else fail :unknown_mirror
  if not found.ledger.report(ticket.number, outcome) { fail :not_under_way }
}

// Says whether the position is dirty, under way or clean for this mirror.
pub fn DirtyArray.status(self, mirror: MirrorId, position: Int) -> Status fails Problem {
  claim never panics
  claim succeeds == (@mirrors.has(mirror) and 0 <= position < @items.size)
  claim if fails {
    if @mirrors.has(mirror) { fails :out_of_range } else { fails :unknown_mirror }
  }

  claim if succeeds {
    (result == :dirty) == @is_dirty(mirror, position)
      and (result == :clean) == @is_clean(mirror, position)
  }

  found = @mirrors.get(mirror) else fail :unknown_mirror
  if not 0 <= position < @items.size { fail :out_of_range }
  found.ledger.status(position)
}

// Returns true if nothing is dirty and no transfer is under way, so the mirror holds the items.
pub fn DirtyArray.is_up_to_date(self, mirror: MirrorId) -> Bool fails Problem {
  claim never panics
  claim if @mirrors.has(mirror) { succeeds } else { fails :unknown_mirror }
  claim if succeeds and result {
    every position in 0..@items.size { @is_clean(mirror, position) }
  }

  claim if succeeds { result == (@is_idle(mirror) and not @has_any_dirty(mirror)) }

  found = @mirrors.get(mirror) else fail :unknown_mirror
  proof idle_means_no_numbers(self, mirror)
  found.ledger.is_up_to_date()
}

// Returns the tickets that haven't been reported on, oldest first. If a link drops, fail them all.
pub fn DirtyArray.tickets_under_way(self, mirror: MirrorId) -> List<Ticket> fails Problem {
  claim never panics
  claim if @mirrors.has(mirror) { succeeds } else { fails :unknown_mirror }
  claim if succeeds {
    every ticket: Ticket {
      result.has(ticket) == (ticket.mirror == mirror and @is_under_way(ticket))
    }
  }

  claim if succeeds {
    every j, later in result {
      every i in 0..j { result[i].number < later.number }
    }
  }

  found = @mirrors.get(mirror) else fail :unknown_mirror
  found.ledger.numbers_under_way().map(number => Ticket { mirror, number })
}
