// Keeps track of what one mirror hasn't received. It deals in positions, and never sees a value.
import bitset { BitSet }
import ./line { Front, is_ahead }
import ./planner {
  Costs, Cover, Range, are_in_order, are_short_enough, covers, total_cost, totals_of,
}

part proofs/ledger

// A dirty position is waiting for a plan. One that's under way has its present value in a
// transfer that hasn't been reported on. As far as the reports say, the mirror holds the present
// value of a clean one.
pub type Status = clean | dirty | under_way

pub type Outcome = delivered | failed

// The carrier of a position that has had none. Every number that's used is higher.
const no_transfer = 0

pub type Ledger {
  pub readonly dirty: BitSet,
  // The set would have to be scanned to count it, which is too slow to do for each small plan.
  pub readonly dirty_count: Size,
  // Where the line of dirty positions starts, for a plan with a budget.
  pub readonly resume_point: Size,
  // Each position's carrier: the number of the transfer or held change that last took it from
  // dirty. Unless it's dirty again, transfers with that number or a later one have its present
  // value, and older ones may not.
  pub readonly carriers: List<Size>,
  pub readonly under_way: Map<Size, Range>,
  // Transfers are numbered in the order in which they're planned. A held change, which is what
  // `mark_held` records, takes the next number too, but is never left under way.
  pub readonly next_number: Size,
}
  claim every position: Int {
    if @dirty.has(position) { 0 <= position < @carriers.size }
  }
  claim @dirty_count == count_below(@dirty, @carriers.size)
  claim @resume_point == 0 or @resume_point < @carriers.size
  claim every number, range in @under_way {
    no_transfer < number < @next_number and range.end <= @carriers.size
  }
  claim no_transfer < @next_number
  claim every position, carrier in @carriers {
    carrier < @next_number
      and if @under_way.get(carrier) is some(range) { range.start <= position < range.end }
  }

pub spec fn Ledger.is_clean(self, position: Int) -> Bool {
  0 <= position < @carriers.size
    and not @dirty.has(position)
    and not @under_way.has(@carriers[position])
}

pub spec fn Ledger.has_same_transfers(self, other: Ledger) -> Bool {
  identical(@under_way, other.under_way)
    and @carriers == other.carriers
    and @next_number == other.next_number
}

pub spec fn count_below(positions: BitSet, limit: Int) -> Int {
  range_list(0, limit).count(position => is_member(position, positions))
}

// Unlike `has`, this takes a number of any size, which a user's release insists on.
spec fn is_member(position: Int, positions: BitSet) -> Bool {
  0 <= position <= Int.max_value() and positions.has(position)
}

pub spec fn covers_all(ranges: [Range], positions: BitSet) -> Bool {
  every position: Int {
    if positions.has(position) { covers(ranges, position) }
  }
}

// The ranges cover what a plan took, which is what was dirty before it and isn't afterward.
pub spec fn covers_taken(ranges: [Range], before: BitSet, after: BitSet) -> Bool {
  every position: Int {
    if before.has(position) and not after.has(position) { covers(ranges, position) }
  }
}

// Just the front of the line was taken. It resumes at the first that was left, or at 0 if none was.
pub spec fn Ledger.has_lost_front_of(self, before: Ledger) -> Bool {
  (if @dirty_count > 0 { @dirty.has(@resume_point) } else { @resume_point == 0 })
    and every position: Int {
      @dirty.has(position)
        == (before.dirty.has(position)
          and @dirty_count > 0
          and not is_ahead(position, @resume_point, before.resume_point))
    }
}

// Some ranges within the limit cover the dirty positions at this cost, and none do so for less.
pub spec fn is_least_cost(cost: Int, dirty: BitSet, costs: Costs) -> Bool {
  (any ranges: List<Range> {
    are_short_enough(ranges, costs)
      and covers_all(ranges, dirty)
      and cost == total_cost(ranges, costs)
  })
    and every other: List<Range> {
      if are_short_enough(other, costs) and covers_all(other, dirty) {
        cost <= total_cost(other, costs)
      }
    }
}

// Each gap between the dirty positions in this range costs less to send than another transfer
// would.
pub spec fn bridges_pay(first: Int, limit: Int, dirty: BitSet, costs: Costs) -> Bool {
  every start in first + 1..limit {
    every end in start + 1..limit {
      if (every position in start..end { not dirty.has(position) }) {
        costs.per_item * (end - start) < costs.per_transfer
      }
    }
  }
}

// Mirrors and transfers are numbered, and a number that was reused would revive an old id or
// ticket. At ten million a second, they last for over 200 years.
pub fn number_after(number: Size) -> Size {
  Size.of(number + 1) else panic("all 2^56 numbers have been used")
}

// Returns the ledger of a mirror that's up to date.
pub fn Ledger.new(size: Size) -> Ledger {
  claim result.carriers.size == size and result.under_way.is_empty() and result.resume_point == 0
  claim every position in 0..size { result.is_clean(position) }

  Ledger {
    dirty: BitSet.new(),
    dirty_count: 0,
    resume_point: 0,
    carriers: List.filled(size, no_transfer),
    under_way: Map(),
    next_number: no_transfer + 1,
  }
}

pub fn Ledger.status(self, position: Size) -> Status {
  require position < @carriers.size
  claim (result == :dirty) == @dirty.has(position) and (result == :clean) == @is_clean(position)

  if @dirty.has(position) { return :dirty }
  if @under_way.has(@carriers[position]) { :under_way } else { :clean }
}

pub fn Ledger.is_up_to_date(self) -> Bool {
  claim if result {
    every position in 0..@carriers.size { @is_clean(position) }
  }

  claim result
    == ((every number: Size { not @under_way.has(number) })
      and every position in 0..@carriers.size { not @dirty.has(position) })

  @under_way.is_empty() and @dirty_count == 0
}

pub fn Ledger.numbers_under_way(self) -> List<Size> {
  claim every number: Size { result.has(number) == @under_way.has(number) }
  claim planner.is_ascending(result)

  @under_way.keys().sorted()
}

pub fn Ledger.mark_dirty(edit self, position: Size) {
  require position < @carriers.size
  claim @has_same_transfers(old self) and @resume_point == old @resume_point
  claim every n: Int { @dirty.has(n) == (n == position or (old @dirty).has(n)) }

  spec counted = @dirty
  is_new = @dirty.add(position)
  proof count_changes_by_one(counted, @dirty, position, @carriers.size)
  @dirty_count += Int(is_new)
}

pub fn Ledger.mark_all_dirty(edit self) {
  claim every position in 0..@carriers.size { @dirty.has(position) }

  _ = @dirty.add_range(0, @carriers.size)
  @dirty_count = @carriers.size
}

// Records that the mirror holds the present values of these positions, so that none is dirty.
//
// A transfer that's under way may still land on them with older values. So this held change is
// recorded as a pretend transfer that has already arrived, and `report` treats the real ones as
// having been overtaken. It uses up a number, for which nobody is given a ticket.
pub fn Ledger.mark_held(edit self, range: Range) {
  spec before = old self

  proved require range.end <= @carriers.size
  claim every position: Int {
    @dirty.has(position) == (before.dirty.has(position) and not range.start <= position < range.end)
  }

  claim every number: Size { @under_way.get(number) == before.under_way.get(number) }
  claim @resume_point == before.resume_point and @next_number == before.next_number + 1
  claim @carriers.size == before.carriers.size and every position, carrier in @carriers {
    carrier
      == if before.dirty.has(position) and not @dirty.has(position) {
        before.next_number
      } else {
        before.carriers[position]
      }
  }

  number = @next_number
  @put_under_way([range])
  _ = @under_way.swap_remove(number)
}

// Returns what `plan` would cost now, without a budget.
pub fn Ledger.price(self, costs: Costs) -> i128 {
  claim is_least_cost(result, @dirty, costs)

  planner.cheapest_cover(@dirty.list(), costs).cost
}

// Returns the least budget that a plan can have: enough for one position, if any is dirty.
pub fn Ledger.least_budget(self, costs: Costs) -> i128 {
  claim result
    == if (any position in 0..@carriers.size { @dirty.has(position) }) {
      planner.transfer_cost(1, costs)
    } else {
      0
    }

  if @dirty_count == 0 { 0 } else { i128(costs.per_transfer) + costs.per_item }
}

// Covers the dirty positions, or as many from the front of the line as the budget allows, and puts
// them under way. The ranges' transfers take consecutive numbers, from the `next_number` before the
// call.
pub fn Ledger.plan(edit self, costs: Costs, budget: i128? = none) -> Cover {
  spec before = old self

  proved require if budget is some(limit) {
    limit >= if @dirty_count == 0 { 0 } else { planner.transfer_cost(1, costs) }
  }

  claim @has_lost_front_of(before) and (budget is not none or @dirty_count == 0)
  claim if before.dirty_count > 0 { result.ranges.size > 0 }
  claim (@dirty_count == 0) == every position in 0..@carriers.size { not @dirty.has(position) }
  claim every position: Int { @is_clean(position) == before.is_clean(position) }
  claim covers_taken(result.ranges, before.dirty, @dirty)
  claim are_short_enough(result.ranges, costs) and are_in_order(result.ranges)
  claim every range in result.ranges {
    before.dirty.has(range.start)
      and before.dirty.has(range.end - 1)
      and range.end <= @carriers.size
  }

  claim every range in result.ranges {
    every position in range.start..range.end {
      @dirty_count == 0 or is_ahead(position, @resume_point, before.resume_point)
    }
  }

  claim every range in result.ranges { bridges_pay(range.start, range.end, before.dirty, costs) }
  claim result.cost == total_cost(result.ranges, costs)
  claim every other: List<Range> {
    if are_short_enough(other, costs) and covers_taken(other, before.dirty, @dirty) {
      result.cost <= total_cost(other, costs)
        and totals_of(result.ranges, costs).is_as_good_as(totals_of(other, costs))
    }
  }

  claim if budget is some(limit) {
    result.cost <= limit and every other: List<Range> {
      if @dirty_count > 0
          and are_short_enough(other, costs)
          and covers_taken(other, before.dirty, @dirty)
          and covers(other, @resume_point) {
        total_cost(other, costs) > limit
      }
    }
  }

  claim @has_put_under_way(result.ranges, before)

  front = if budget is some(limit) {
    line.front_within(@dirty, @resume_point, costs, limit)
  } else {
    line.whole(@dirty, costs)
  }

  proof count_is_zero_if_empty(@dirty, @carriers.size)

  // If something is left, then something was dirty, so the budget pays for one position.
  prove if front.first_left is some(left) { @dirty.has(left) and @dirty_count > 0 }
  proof front_is_sent_alone(front, @dirty, @resume_point, costs, budget else 0)
  proof all_bridges_pay(front.cover.ranges, front.positions, @dirty, costs)
  @put_under_way(front.cover.ranges)
  @resume_point = front.first_left else 0

  // The ranges hold no dirty position that wasn't taken, so the rest are still dirty.
  prove every position: Int {
    @dirty.has(position) == (before.dirty.has(position) and not front.takes(position))
  }

  proof count_is_zero_if_empty(@dirty, @carriers.size)

  // The claims go by the count, and the front by what it left.
  prove (@dirty_count > 0) == (front.first_left is not none)
  front.cover
}

// The ranges are under way with the next numbers, and carry the positions that are no longer dirty.
pub spec fn Ledger.has_put_under_way(self, ranges: [Range], before: Ledger) -> Bool {
  @next_number == before.next_number + ranges.size
    and (every index, range in ranges { @under_way.get(before.next_number + index) == range })
    and (every number in 0..before.next_number {
      @under_way.get(number) == before.under_way.get(number)
    })
    and @carriers.size == before.carriers.size
    and every position, carrier in @carriers {
      if before.dirty.has(position) and not @dirty.has(position) {
        carrier >= before.next_number and @under_way.has(carrier)
      } else {
        carrier == before.carriers[position]
      }
    }
}

fn Ledger.put_under_way(edit self, ranges: [Range]) {
  spec before = old self

  proved require are_in_order(ranges) and every range in ranges { range.end <= @carriers.size }
  claim @has_put_under_way(ranges, before)
  claim every position: Int { @is_clean(position) == before.is_clean(position) }
  claim every position: Int {
    @dirty.has(position) == (before.dirty.has(position) and not covers(ranges, position))
  }

  for index, range in ranges {
    invariant @next_number == before.next_number + index and @carriers.size == before.carriers.size
    invariant @dirty_count == count_below(@dirty, @carriers.size)
    invariant every position: Int {
      @dirty.has(position)
        == (before.dirty.has(position)
          and every k in 0..index { not ranges[k].start <= position < ranges[k].end })
    }

    invariant every number, sent in @under_way {
      no_transfer < number < @next_number and sent.end <= @carriers.size
    }

    invariant every k in 0..index { @under_way.get(before.next_number + k) == ranges[k] }
    invariant every number in 0..before.next_number {
      @under_way.get(number) == before.under_way.get(number)
    }

    invariant every position, carrier in @carriers {
      if before.dirty.has(position) and not @dirty.has(position) {
        before.next_number <= carrier < @next_number
          and @under_way.get(carrier) is some(sent)
          and sent.start <= position < sent.end
      } else {
        carrier == before.carriers[position]
      }
    }

    spec was_dirty = @dirty
    spec carried = @carriers
    for position in range.start..range.end {
      invariant @dirty_count == count_below(@dirty, carried.size)
      invariant every n: Int {
        @dirty.has(n) == (was_dirty.has(n) and not range.start <= n < position)
      }

      invariant @carriers.size == carried.size and every n, carrier in @carriers {
        carrier
          == if was_dirty.has(n) and range.start <= n < position {
            @next_number
          } else {
            carried[n]
          }
      }

      spec counted = @dirty
      is_taken = @dirty.remove(position)
      proof count_changes_by_one(counted, @dirty, position, @carriers.size)
      if is_taken {
        @carriers[position] = @next_number
        @dirty_count -= 1
      }
    }

    @under_way[@next_number] = range
    @next_number = number_after(@next_number)
  }
}

// Records how a transfer ended. Returns false, and changes nothing, if it isn't under way.
pub fn Ledger.report(edit self, number: Size, outcome: Outcome) -> Bool {
  spec before = old self

  claim result == before.under_way.has(number)
  claim if not result { identical(self, before) }
  claim @carriers == before.carriers and @next_number == before.next_number
  claim @resume_point == before.resume_point
  claim not @under_way.has(number)
  claim every other: Size {
    other == number or @under_way.get(other) == before.under_way.get(other)
  }

  claim if before.under_way.get(number) is some(sent) {
    every position, carrier in @carriers {
      @dirty.has(position)
        == (before.dirty.has(position)
          or (sent.start <= position < sent.end
            and if number < carrier { not @under_way.has(carrier) } else { outcome == :failed }))
    }
  }

  range = @under_way.swap_remove(number) else return false
  for position in range.start..range.end {
    invariant every n: Int {
      @dirty.has(n)
        == (before.dirty.has(n)
          or (range.start <= n < position
            and if number < @carriers[n] {
              not @under_way.has(@carriers[n])
            } else {
              outcome == :failed
            }))
    }

    // A newer carrier that's still under way arrives after this transfer, and puts the position
    // right. An older one may have arrived already, so it's no help.
    carrier = @carriers[position]
    may_be_wrong = if number < carrier { not @under_way.has(carrier) } else { outcome == :failed }
    if may_be_wrong { @mark_dirty(position) }
  }

  true
}
