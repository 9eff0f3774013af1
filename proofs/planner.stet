// Why `cheapest_cover` finds the cheapest cover. None of this is compiled.
part of planner

// Each opening is one of the first `count` positions, and has the least cost of those before it.
spec fn are_true_to(openings: [Opening], positions: [Size], least: [Int], count: Int) -> Bool {
  count <= positions.size and count <= least.size and every opening in openings {
    opening.index < count
      and opening.start == positions[opening.index]
      and opening.before.cost == least[opening.index]
  }
}

// Returns the first index that comes after all of the openings.
spec fn after_last(openings: [Opening], reach: Int) -> Int {
  if openings.size == 0 { reach } else { openings[openings.size - 1].index + 1 }
}

// Each opening has the lowest rank of all the indexes that come after the opening before it.
spec fn are_best_first(openings: [Opening], ranks: [Int], reach: Int) -> Bool {
  reach >= 0
    and (every k in 0..openings.size { reach <= openings[k].index < ranks.size })
    and (every k in 0..openings.size {
      every j in 0..k { openings[j].index < openings[k].index }
    })
    and (every k in 0..openings.size {
      every i in 0..ranks.size {
        if i >= reach and (k == 0 or i > openings[k - 1].index) {
          ranks[openings[k].index] <= ranks[i]
        }
      }
    })
}

proof fn push_keeps_best_first(
  openings: [Opening],
  ranks: [Int],
  reach: Int,
  newest: Opening,
  rank: Int,
) {
  require are_best_first(openings, ranks, reach), reach <= newest.index, newest.index == ranks.size
  require every i in after_last(openings, reach)..ranks.size { rank <= ranks[i] }
  require if openings.size > 0 { ranks[openings[openings.size - 1].index] <= rank }
  claim are_best_first(openings + [newest], ranks + [rank], reach)
}

// Each least cost is an earlier one plus the price of the range that `last_starts` names.
spec fn is_achieved(least: [Int], positions: [Size], last_starts: [Size], costs: Costs) -> Bool {
  last_starts.size <= positions.size
    and least.size == last_starts.size + 1
    and every last in 0..last_starts.size {
      last_starts[last] <= last
        and positions[last] + 1 - positions[last_starts[last]] <= costs.max_length
        and least[last + 1]
          == least[last_starts[last]]
            + price(positions[last] + 1 - positions[last_starts[last]], costs)
    }
}

// No other choice of the last range would have been cheaper.
spec fn is_unbeaten(least: [Int], positions: [Size], costs: Costs) -> Bool {
  least.size <= positions.size + 1 and every last in 0..least.size - 1 {
    every first in 0..=last {
      if positions[last] + 1 - positions[first] <= costs.max_length {
        least[last + 1] <= least[first] + price(positions[last] + 1 - positions[first], costs)
      }
    }
  }
}

// Some range of the other cover has the last position. Without it, the rest cover the positions
// before its start, and by induction cost no less than the least for those.
proof fn no_cover_is_cheaper(
  least: [Int],
  positions: [Size],
  costs: Costs,
  other: [Range],
  count: Int,
) {
  require is_ascending(positions), is_unbeaten(least, positions, costs)
  require 0 <= count < least.size, least[0] == 0, are_short_enough(other, costs)
  require every i in 0..count { covers(other, positions[i]) }
  claim least[count] <= total_cost(other, costs)
  decreases count

  if count == 0 { return }

  last = positions[count - 1]
  if other.find_where(range => range.start <= last < range.end) is some(at) {
    range = other[at]
    if positions.find_where(position => position >= range.start) is some(first) {
      rest = other.without(at)

      no_cover_is_cheaper(least, positions, costs, rest, first)
    }
  }
}

spec fn can_be_traced(positions: [Size], last_starts: [Size]) -> Bool {
  is_ascending(positions)
    and (every position in positions { position < 1 << 48 })
    and last_starts.size == positions.size
    and every last in 0..last_starts.size { last_starts[last] <= last }
}

// The ranges that `last_starts` gives for the first `count` positions.
spec fn traced(positions: [Size], last_starts: [Size], count: Int) -> [Range] {
  decreases max(count, 0)

  if not (0 < count <= positions.size and can_be_traced(positions, last_starts)) { return [] }
  first = last_starts[count - 1]
  range = Range { start: positions[first], end: positions[count - 1] + 1 }
  traced(positions, last_starts, first) + [range]
}

spec fn traced_cost(positions: [Size], last_starts: [Size], costs: Costs, count: Int) -> Int {
  decreases max(count, 0)

  if not (0 < count <= positions.size and can_be_traced(positions, last_starts)) { return 0 }
  first = last_starts[count - 1]
  length = positions[count - 1] + 1 - positions[first]
  traced_cost(positions, last_starts, costs, first) + price(length, costs)
}

proof fn traced_cost_is_least(
  least: [Int],
  positions: [Size],
  last_starts: [Size],
  costs: Costs,
  count: Int,
) {
  require can_be_traced(positions, last_starts), is_achieved(least, positions, last_starts, costs)
  require 0 <= count <= positions.size, least[0] == 0
  claim traced_cost(positions, last_starts, costs, count) == least[count]
  decreases count

  if count > 0 {
    traced_cost_is_least(least, positions, last_starts, costs, last_starts[count - 1])
  }
}

proof fn traced_is_a_cover(positions: [Size], last_starts: [Size], costs: Costs, count: Int) {
  spec ranges = traced(positions, last_starts, count)

  require can_be_traced(positions, last_starts), 0 <= count <= positions.size
  require every last, first in last_starts {
    positions[last] + 1 - positions[first] <= costs.max_length
  }

  claim total_cost(ranges, costs) == traced_cost(positions, last_starts, costs, count)
  claim are_short_enough(ranges, costs) and are_in_order(ranges)
  claim every i in 0..count { covers(ranges, positions[i]) }
  claim every range in ranges { count > 0 and range.end <= positions[count - 1] + 1 }
  claim every range in ranges { is_tight(range, positions) }

  decreases count

  if count > 0 {
    traced_is_a_cover(positions, last_starts, costs, last_starts[count - 1])
  }
}
