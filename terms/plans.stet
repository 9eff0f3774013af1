// The terms for what a plan or a price has to be.
part of dirtyarray

// This is the least that any cover of the dirty positions costs.
spec fn DirtyArray.has_price(self, mirror: MirrorId, cost: Int) -> Bool {
  found = @mirrors.get(mirror) else return false
  ledger.is_least_cost(cost, found.ledger.dirty, found.costs)
}

// The budget is below 0, or something is dirty and it can't pay for a transfer of one item.
spec fn DirtyArray.is_too_small(self, mirror: MirrorId, budget: Int) -> Bool {
  costs = @costs_of(mirror) else return false
  budget < 0 or (budget < costs.per_transfer + costs.per_item and @has_any_dirty(mirror))
}

spec fn DirtyArray.is_taken(self, mirror: MirrorId, position: Int, after: DirtyArray<T>) -> Bool {
  @is_dirty(mirror, position) and not after.is_dirty(mirror, position)
}

// The transfers carry the present values of all the positions taken, in order and within the limit.
spec fn DirtyArray.is_served_by(
  self,
  mirror: MirrorId,
  plan: Plan<T>,
  after: DirtyArray<T>,
) -> Bool {
  found = @mirrors.get(mirror) else return false
  (every transfer in plan.transfers {
    1 <= transfer.values.size <= found.costs.max_length
      and transfer.start + transfer.values.size <= @items.size
      and identical(transfer.values, @items[transfer.start..transfer.start + transfer.values.size])
  })
    and (every j, later in plan.transfers {
      every i in 0..j {
        plan.transfers[i].start + plan.transfers[i].values.size <= later.start
      }
    })
    and every position in 0..@items.size {
      if @is_taken(mirror, position, after) {
        any transfer in plan.transfers { 0 <= position - transfer.start < transfer.values.size }
      }
    }
}

// The plan costs what it says, and no ranges within the limit cover the positions taken for less.
// Any that cost the same send more items, or else as many in no fewer transfers.
spec fn DirtyArray.is_cheapest(
  self,
  mirror: MirrorId,
  plan: Plan<T>,
  after: DirtyArray<T>,
) -> Bool {
  found = @mirrors.get(mirror) else return false
  now = after.mirrors.get(mirror) else return false
  totals = Totals {
    cost: plan.cost,
    items: plan.transfers.sum(transfer => transfer.values.size),
    transfers: plan.transfers.size,
  }

  plan.cost
      == plan.transfers.sum(transfer => planner.transfer_cost(transfer.values.size, found.costs))
    and every other: List<Range> {
      if planner.are_short_enough(other, found.costs)
          and ledger.covers_taken(other, found.ledger.dirty, now.ledger.dirty) {
        plan.cost <= planner.total_cost(other, found.costs)
          and totals.is_as_good_as(planner.totals_of(other, found.costs))
      }
    }
}

// The transfer starts and ends on dirty positions, and it only bridges a gap if that saves
// something.
spec fn DirtyArray.is_worth_sending(self, mirror: MirrorId, transfer: Transfer<T>) -> Bool {
  found = @mirrors.get(mirror) else return false
  end = transfer.start + transfer.values.size
  @is_dirty(mirror, transfer.start)
    and @is_dirty(mirror, end - 1)
    and ledger.bridges_pay(transfer.start, end, found.ledger.dirty, found.costs)
}

// The plan resumes at the first position in line that it left, or at 0 if it left none. It takes
// the dirty positions that are ahead of that one, and sends nothing that isn't.
spec fn DirtyArray.gives_front_to(
  self,
  mirror: MirrorId,
  plan: Plan<T>,
  after: DirtyArray<T>,
) -> Bool {
  start = @resume_point(mirror)
  first_left = after.resume_point(mirror)
  if plan.left == 0 { return first_left == 0 }
  after.is_dirty(mirror, first_left)
    and (every position in 0..@items.size {
      after.is_dirty(mirror, position)
        == (@is_dirty(mirror, position) and not line.is_ahead(position, first_left, start))
    })
    and every transfer in plan.transfers {
      every position in transfer.start..transfer.start + transfer.values.size {
        line.is_ahead(position, first_left, start)
      }
    }
}

// The plan is within the budget, and no ranges that had the next position in line too would be.
spec fn DirtyArray.fills_budget(
  self,
  mirror: MirrorId,
  plan: Plan<T>,
  budget: Int,
  after: DirtyArray<T>,
) -> Bool {
  was = @mirrors.get(mirror) else return false
  now = after.mirrors.get(mirror) else return false
  plan.cost <= budget and every other: List<Range> {
    if plan.left > 0
        and planner.are_short_enough(other, was.costs)
        and ledger.covers_taken(other, was.ledger.dirty, now.ledger.dirty)
        and planner.covers(other, after.resume_point(mirror)) {
      planner.total_cost(other, was.costs) > budget
    }
  }
}

// The plan says how many positions are still dirty, so it says 0 just when none is.
spec fn DirtyArray.has_left(self, mirror: MirrorId, plan: Plan<T>) -> Bool {
  plan.left == @count_dirty(mirror) and (plan.left > 0) == @has_any_dirty(mirror)
}

// Each position that was taken waits for the transfer that has it, which is its new carrier. Every
// other keeps its status and its carrier.
spec fn DirtyArray.awaits_taken(
  self,
  mirror: MirrorId,
  plan: Plan<T>,
  before: DirtyArray<T>,
) -> Bool {
  every position in 0..@items.size {
    (before.is_dirty(mirror, position) or not @is_dirty(mirror, position))
      and @is_clean(mirror, position) == before.is_clean(mirror, position)
      and if before.is_taken(mirror, position, self) {
        (any transfer in plan.transfers { @is_waiting_for(transfer.ticket, position) })
          and @carrier_of(mirror, position) is some(carrier)
          and @is_under_way(carrier)
          and not before.has_used_number(carrier)
      } else {
        @carrier_of(mirror, position) == before.carrier_of(mirror, position)
      }
  }
}

// These are the transfers of the ranges' items, with this mirror's numbers from `first_number` on.
spec fn are_transfers_for<T: Owned + Copy>(
  transfers: [Transfer<T>],
  ranges: [Range],
  items: [T],
  mirror: MirrorId,
  first_number: Int,
) -> Bool {
  transfers.size == ranges.size and every k, transfer in transfers {
    transfer.ticket.mirror == mirror
      and transfer.ticket.number == first_number + k
      and transfer.start == ranges[k].start
      and ranges[k].end <= items.size
      and identical(transfer.values, items[ranges[k].start..ranges[k].end])
  }
}
