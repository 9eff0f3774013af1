// Why `cheapest_cover` finds the best cover. None of this is compiled.
part of planner

spec fn no_totals() -> Totals { Totals { cost: 0, items: 0, transfers: 0 } }

spec fn Tally.totals(self) -> Totals {
  Totals { cost: @cost, items: @items, transfers: @transfers }
}

// A cover of the positions before `end` has at most one item and one transfer for each, and those
// two cost less than 2^64. That's why no tally overflows.
spec fn Tally.is_bounded_by(self, end: Int) -> Bool {
  0 <= @cost <= end * (1 << 64) and 0 <= @items <= end and 0 <= @transfers <= end
}

spec fn Totals.plus_range(self, length: Int, costs: Costs) -> Totals {
  Totals {
    cost: @cost + transfer_cost(length, costs),
    items: @items + length,
    transfers: @transfers + 1,
  }
}

// Openings compare as their ranks do, wherever the last range ends.
spec fn Totals.rank_at(self, start: Int, costs: Costs) -> Totals {
  Totals { cost: @cost - costs.per_item * start, items: @items - start, transfers: @transfers }
}

proof fn rank_decides(
  least: [Totals],
  positions: [Size],
  better: Int,
  other: Int,
  end: Int,
  costs: Costs,
) {
  require least.size == positions.size, 0 <= better < least.size, 0 <= other < least.size
  require least[better].rank_at(positions[better], costs)
    .is_as_good_as(least[other].rank_at(positions[other], costs))

  claim least[better].plus_range(end - positions[better], costs)
    .is_as_good_as(least[other].plus_range(end - positions[other], costs))
}

// What a search has been given and has worked out. least[n] is the best totals for the first n
// positions, a better rank is a better opening, and the positions before the index `reach` are too
// far back to open a range.
spec data History { positions: List<Size>, least: List<Totals>, ranks: List<Totals>, reach: Int }

spec fn History.explains(
  self,
  openings: [Opening],
  best: Tally,
  last_starts: [Size],
  costs: Costs,
) -> Bool {
  count = last_starts.size
  @positions.size == count
    and @least.size == count + 1
    and @ranks.size == count
    and can_be_traced(@positions, last_starts)
    and @least[0] == no_totals()
    and best.totals() == @least[count]
    and best.is_bounded_by(if count == 0 { 0 } else { @positions[count - 1] + 1 })
    and 0 <= @reach <= count
    and (every i in 0..@reach { @positions[count - 1] + 1 - @positions[i] > costs.max_length })
    and (every i in 0..count { @ranks[i] == @least[i].rank_at(@positions[i], costs) })
    and are_true_to(openings, @positions, @least, count)
    and are_best_first(openings, @ranks, @reach)
    and after_last(openings, @reach) == count
    // The heart of the proof: some cover has each of these totals, and none does better.
    and is_achieved(@least, @positions, last_starts, costs)
    and is_unbeaten(@least, @positions, costs)
}

// Each opening is one of the first `count` positions, and has the least totals of those before it.
spec fn are_true_to(openings: [Opening], positions: [Size], least: [Totals], count: Int) -> Bool {
  count <= positions.size and count <= least.size and every opening in openings {
    opening.index < count
      and opening.start == positions[opening.index]
      and opening.before.totals() == least[opening.index]
  }
}

// Returns the first index that comes after all of the openings.
spec fn after_last(openings: [Opening], reach: Int) -> Int {
  if openings.size == 0 { reach } else { openings[openings.size - 1].index + 1 }
}

// Each opening has the best rank of all the indexes that come after the opening before it.
spec fn are_best_first(openings: [Opening], ranks: [Totals], reach: Int) -> Bool {
  reach >= 0
    and (every k in 0..openings.size { reach <= openings[k].index < ranks.size })
    and (every k in 0..openings.size {
      every j in 0..k { openings[j].index < openings[k].index }
    })
    and (every k in 0..openings.size {
      every i in 0..ranks.size {
        if i >= reach and (k == 0 or i > openings[k - 1].index) {
          ranks[openings[k].index].is_as_good_as(ranks[i])
        }
      }
    })
}

proof fn push_keeps_best_first(
  openings: [Opening],
  ranks: [Totals],
  reach: Int,
  newest: Opening,
  rank: Totals,
) {
  require are_best_first(openings, ranks, reach), reach <= newest.index, newest.index == ranks.size
  require every i in after_last(openings, reach)..ranks.size { rank.is_as_good_as(ranks[i]) }
  require if openings.size > 0 { ranks[openings[openings.size - 1].index].is_as_good_as(rank) }
  claim are_best_first(openings + [newest], ranks + [rank], reach)
}

// Each of the least totals is an earlier one plus the range that `last_starts` names.
spec fn is_achieved(least: [Totals], positions: [Size], last_starts: [Size], costs: Costs) -> Bool {
  last_starts.size <= positions.size
    and least.size == last_starts.size + 1
    and every last in 0..last_starts.size {
      last_starts[last] <= last
        and positions[last] + 1 - positions[last_starts[last]] <= costs.max_length
        and least[last + 1] == least[last_starts[last]].plus_range(
          positions[last] + 1 - positions[last_starts[last]],
          costs,
        )
    }
}

// No other choice of the last range would have been better.
spec fn is_unbeaten(least: [Totals], positions: [Size], costs: Costs) -> Bool {
  least.size <= positions.size + 1 and every last in 0..least.size - 1 {
    every first in 0..=last {
      if positions[last] + 1 - positions[first] <= costs.max_length {
        least[last + 1].is_as_good_as(
          least[first].plus_range(positions[last] + 1 - positions[first], costs)
        )
      }
    }
  }
}

// Some range of the other cover has the last position. Without it, the rest cover the positions
// before its start, and by induction do no better than the least for those.
proof fn no_cover_is_better(
  least: [Totals],
  positions: [Size],
  costs: Costs,
  other: [Range],
  count: Int,
) {
  require is_ascending(positions), is_unbeaten(least, positions, costs)
  require 0 <= count < least.size, least[0] == no_totals(), are_short_enough(other, costs)
  require every i in 0..count { covers(other, positions[i]) }
  claim least[count].is_as_good_as(totals_of(other, costs))
  decreases count

  if count == 0 { return }

  last = positions[count - 1]
  if other.find_where(range => range.start <= last < range.end) is some(at) {
    range = other[at]
    if positions.find_where(position => position >= range.start) is some(first) {
      rest = other.without(at)

      no_cover_is_better(least, positions, costs, rest, first)
    }
  }
}

spec fn can_be_traced(positions: [Size], last_starts: [Size]) -> Bool {
  is_ascending(positions)
    and (every position in positions { position < 1 << 56 })
    and last_starts.size == positions.size
    and every last in 0..last_starts.size { last_starts[last] <= last }
}

// The ranges that `last_starts` gives for the first `count` positions.
spec fn traced(positions: [Size], last_starts: [Size], count: Int) -> [Range] {
  decreases max(count, 0)

  if not (0 < count <= positions.size and can_be_traced(positions, last_starts)) { return [] }
  first = last_starts[count - 1]
  range = Range { start: positions[first], end: positions[count - 1] + 1 }
  traced(positions, last_starts, first) + [range]
}

spec fn traced_totals(positions: [Size], last_starts: [Size], costs: Costs, count: Int) -> Totals {
  decreases max(count, 0)

  if not (0 < count <= positions.size and can_be_traced(positions, last_starts)) {
    return no_totals()
  }

  first = last_starts[count - 1]
  length = positions[count - 1] + 1 - positions[first]
  traced_totals(positions, last_starts, costs, first).plus_range(length, costs)
}

proof fn traced_totals_are_least(
  least: [Totals],
  positions: [Size],
  last_starts: [Size],
  costs: Costs,
  count: Int,
) {
  require can_be_traced(positions, last_starts), is_achieved(least, positions, last_starts, costs)
  require 0 <= count <= positions.size, least[0] == no_totals()
  claim traced_totals(positions, last_starts, costs, count) == least[count]
  decreases count

  if count > 0 {
    traced_totals_are_least(least, positions, last_starts, costs, last_starts[count - 1])
  }
}

proof fn traced_is_a_cover(positions: [Size], last_starts: [Size], costs: Costs, count: Int) {
  spec ranges = traced(positions, last_starts, count)

  require positions.size <= Size.max_items()  // A user's release doesn't take this for granted.
  require can_be_traced(positions, last_starts), 0 <= count <= positions.size
  require every last, first in last_starts {
    positions[last] + 1 - positions[first] <= costs.max_length
  }

  claim totals_of(ranges, costs) == traced_totals(positions, last_starts, costs, count)
  claim are_short_enough(ranges, costs) and are_in_order(ranges)
  claim every i in 0..count { covers(ranges, positions[i]) }
  claim every range in ranges { count > 0 and range.end <= positions[count - 1] + 1 }
  claim every range in ranges { is_tight(range, positions) }
  claim ranges.size <= count

  decreases count

  if count > 0 {
    traced_is_a_cover(positions, last_starts, costs, last_starts[count - 1])
  }
}
