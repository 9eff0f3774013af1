// Finds the cheapest set of ranges that covers some positions.

part proofs/planner

pub type Cost = Int where it >= 0
pub type Length = Int where it >= 1

// A transfer of n items costs per_transfer + n * per_item, in any unit, and n is at most
// max_length.
pub data Costs { per_transfer: Cost, per_item: Cost, max_length: Length }

// The positions from start up to, but not including, end.
pub data Range { start: Size, end: Size } where start < end

// The cost is an i128 so that no costs are too large to add up.
pub data Cover { ranges: List<Range>, cost: i128 }

pub spec fn is_ascending(positions: [Size]) -> Bool {
  every j in 0..positions.size {
    every i in 0..j { positions[i] < positions[j] }
  }
}

pub spec fn covers(ranges: [Range], position: Int) -> Bool {
  any range in ranges { range.start <= position < range.end }
}

pub spec fn are_short_enough(ranges: [Range], costs: Costs) -> Bool {
  every range in ranges { range.end - range.start <= costs.max_length }
}

pub spec fn are_in_order(ranges: [Range]) -> Bool {
  every j in 0..ranges.size {
    every i in 0..j { ranges[i].end <= ranges[j].start }
  }
}

// The range starts and ends on one of the positions.
pub spec fn is_tight(range: Range, positions: [Size]) -> Bool {
  (any position in positions { position == range.start })
    and any position in positions { position == range.end - 1 }
}

pub spec fn transfer_cost(length: Int, costs: Costs) -> Int {
  costs.per_transfer + costs.per_item * length
}

pub spec fn total_cost(ranges: [Range], costs: Costs) -> Int {
  ranges.sum(range => transfer_cost(range.end - range.start, costs))
}

// What some ranges add up to, in exact numbers.
pub spec data Totals { cost: Int, items: Int, transfers: Int }

pub spec fn totals_of(ranges: [Range], costs: Costs) -> Totals {
  Totals {
    cost: total_cost(ranges, costs),
    items: ranges.sum(range => range.end - range.start),
    transfers: ranges.size,
  }
}

// The lower cost wins. A tie goes to the fewer items, and then to the fewer transfers.
pub spec fn Totals.is_as_good_as(self, other: Totals) -> Bool {
  if @cost != other.cost { return @cost < other.cost }
  if @items != other.items { return @items < other.items }
  @transfers <= other.transfers
}

// The ranges cover the positions, and none is too long.
pub spec fn is_cover_of(ranges: [Range], positions: [Size], costs: Costs) -> Bool {
  are_short_enough(ranges, costs) and every position in positions { covers(ranges, position) }
}

// No other ranges do the job for less, even ones that overlap, and none wins a tie.
pub spec fn is_best_cover_of(ranges: [Range], positions: [Size], costs: Costs) -> Bool {
  is_cover_of(ranges, positions, costs)
    and are_in_order(ranges)
    and ranges.size <= positions.size
    and (every range in ranges { is_tight(range, positions) })
    and every other: List<Range> {
      if is_cover_of(other, positions, costs) {
        total_cost(ranges, costs) <= total_cost(other, costs)
          and totals_of(ranges, costs).is_as_good_as(totals_of(other, costs))
      }
    }
}

// What a cover adds up to. The fields are in the order in which covers are compared, so a gap that
// saves nothing isn't bridged, and a run isn't split for no reason.
type Tally { cost: i128, items: Int, transfers: Int }

Tally is Ordered

// A place where the last range could start: the dirty position with this index, and the tally of
// the best cover of the positions before it.
type Opening { index: Size, start: Size, before: Tally }
  claim @before.is_bounded_by(@start)

// Returns the tally of the cover whose last range runs from this opening to `end`.
fn Opening.closed_at(self, end: Int, costs: Costs) -> Tally {
  proved require @start < end <= 1 << 56
  claim result.totals() == @before.totals().plus_range(end - @start, costs)
  claim result.is_bounded_by(end)

  length = end - @start
  Tally {
    cost: @before.cost + (i128(costs.per_item) * length + costs.per_transfer),
    items: @before.items + length,
    transfers: @before.transfers + 1,
  }
}

// The best cover of some positions, which are added one at a time in ascending order.
//
// Deciding gap by gap isn't enough, since the limit on length makes one bridge rule out another,
// and the best cut may be in the middle of a run. So this finds the best cover of each prefix of
// the positions, from those of the shorter prefixes. It takes linear time.
pub type Search {
  pub readonly costs: Costs,
  // The openings that are in reach, best first. Growing a range adds the same to each of them, so
  // one that's no better than a later one can be dropped for good.
  openings: Deque<Opening>,
  best: Tally,
  // last_starts[i] is the index at which the last range starts, in the best cover of the positions
  // up to and including index i.
  last_starts: List<Size>,
  history: ProofOnly<History>,
}
  claim @history.explains(@openings.items(), @best, @last_starts, @costs)

pub spec fn Search.positions(self) -> [Size] { @history.positions }

// The cost of the best cover of the first `count` positions.
pub spec fn Search.cost_of_first(self, count: Int) -> Int { @history.least.get(count)?.cost else 0 }

pub fn Search.new(costs: Costs) -> Search {
  claim result.costs == costs and result.positions().size == 0 and result.cost_of_first(0) == 0

  Search {
    costs,
    openings: Deque(),
    best: Tally { cost: 0, items: 0, transfers: 0 },
    last_starts: [],
    history: proof_only(History { positions: [], least: [no_totals()], ranks: [], reach: 0 }),
  }
}

pub inline fn Search.add(edit self, position: Size) {
  proved require position < 1 << 56 and every earlier in @positions() { earlier < position }
  claim @costs == old @costs and @positions() == (old self).positions() + [position]
  claim every count in 0..@positions().size {
    @cost_of_first(count) == (old self).cost_of_first(count)
  }

  index = @last_starts.size
  end = position + 1
  newest = Opening { index, start: position, before: @best }
  alone = newest.closed_at(end, @costs)
  spec positions = @history.positions + [position]
  spec least = @history.least
  spec rank = @best.totals().rank_at(position, @costs)
  spec var ranks = @history.ranks
  spec var reach = @history.reach
  while @openings.last() is some(rival) and rival.closed_at(end, @costs) >= alone {
    invariant are_true_to(@openings.items(), positions, least, index)
    invariant are_best_first(@openings.items(), ranks, reach)
    invariant every i in after_last(@openings.items(), reach)..index {
      rank.is_as_good_as(ranks[i])
    }

    @openings.pop_back()
  }

  prove if @openings.size > 0 {
    ranks[@openings.items()[@openings.size - 1].index].is_as_good_as(rank)
  }

  proof push_keeps_best_first(@openings.items(), ranks, reach, newest, rank)
  @openings.push_back(newest)
  spec ranks = ranks + [rank]

  // A user's release needs this spelled out, to get from the best rank to the best totals below.
  prove every i in 0..=index { ranks[i] == least[i].rank_at(positions[i], @costs) }
  while end - @openings[0].start > @costs.max_length {
    invariant @openings.size > 0 and after_last(@openings.items(), reach) == index + 1
    invariant every i in 0..reach { end - positions[i] > @costs.max_length }

    // Dropping the first opening leaves the rest as they were.
    invariant are_true_to(@openings.items(), positions, least, index + 1)
      and are_best_first(@openings.items(), ranks, reach)

    spec reach = @openings.items()[0].index + 1
    @openings.pop_front()
  }

  @best = @openings[0].closed_at(end, @costs)

  // The first opening has the best rank of all that are in reach.
  prove every first in reach..=index {
    ranks[@openings.items()[0].index].is_as_good_as(ranks[first])
  }

  prove every first in reach..=index {
    @best.totals().is_as_good_as(least[first].plus_range(end - positions[first], @costs))
  } by {
    rank_decides(least, positions, @openings.items()[0].index, first, end, @costs)
  }

  @last_starts.push(@openings[0].index)
  @history = proof_only(History { positions, least: least + [@best.totals()], ranks, reach })
}

// Returns the cost of the best cover of the positions so far.
pub fn Search.cost(self) -> i128 {
  claim result >= 0 and result == @cost_of_first(@positions().size)
  claim every other: List<Range> {
    if is_cover_of(other, @positions(), @costs) { result <= total_cost(other, @costs) }
  } by {
    no_cover_is_better(@history.least, @positions(), @costs, other, @positions().size)
  }

  @best.cost
}

// Returns the ranges of the best cover of the first positions that were added. The search doesn't
// keep those, so they have to be passed again.
pub fn Search.ranges_for(self, positions: [Size]) -> List<Range> {
  proved require positions.is_prefix_of(@positions())
  claim is_best_cover_of(result, positions, @costs)
  claim total_cost(result, @costs) == @cost_of_first(positions.size)

  last_starts = @last_starts[..positions.size]
  spec least = @history.least[..positions.size + 1]
  prove every other: List<Range> {
    if is_cover_of(other, positions, @costs) {
      least[positions.size].is_as_good_as(totals_of(other, @costs))
    }
  } by {
    no_cover_is_better(least, positions, @costs, other, positions.size)
  }

  ranges = trace_back(positions, last_starts)
  proof traced_is_a_cover(positions, last_starts, @costs, positions.size)
  proof traced_totals_are_least(least, positions, last_starts, @costs, positions.size)
  ranges
}

// Returns the best cover of the positions, which have to be in ascending order.
pub fn cheapest_cover(positions: [Size], costs: Costs) -> Cover {
  proved require is_ascending(positions) and every position in positions { position < 1 << 56 }
  claim is_best_cover_of(result.ranges, positions, costs)
  claim result.cost == total_cost(result.ranges, costs)

  var search = Search.new(costs)
  for index, position in positions {
    invariant search.costs == costs and search.positions() == positions[..index]

    search.add(position)
  }

  Cover { ranges: search.ranges_for(positions), cost: search.cost() }
}

// Returns the ranges of the best cover, from the `last_starts` of a search of these positions.
fn trace_back(positions: [Size], last_starts: [Size]) -> List<Range> {
  proved require can_be_traced(positions, last_starts)
  claim result == traced(positions, last_starts, positions.size)

  var ranges = List<Range>(), left = positions.size
  while left > 0 {
    invariant traced(positions, last_starts, left) + ranges.reversed()
      == traced(positions, last_starts, positions.size)
    decreases left

    first = last_starts[left - 1]
    if first >= left { never }  // So even a check without the claims sees that this ends.
    ranges.push(Range { start: positions[first], end: positions[left - 1] + 1 })
    left = first
  }

  ranges.reverse()
  ranges
}
