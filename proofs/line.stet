// Why the two parts of a line can be paid for separately. None of this is compiled.
part of line

// These are the dirty positions from `start` up to `next`, which is dirty too, or else to the end.
spec fn is_stretch(positions: [Size], next: Size?, dirty: BitSet, start: Int) -> Bool {
  is_ascending(positions)
    and (if next is some(left) { dirty.has(left) and left >= start })
    and (every position in positions {
      dirty.has(position) and position >= start and if next is some(left) { position < left }
    })
    and every position: Int {
      if dirty.has(position) and position >= start and (if next is some(left) { position < left }) {
        any taken in positions { taken == position }
      }
    }
}

spec fn Front.is_stretch_of(self, dirty: BitSet, start: Int) -> Bool {
  is_stretch(@positions, @first_left, dirty, start)
}

// Every cover of the whole line costs more than the budget.
spec fn is_too_dear(dirty: BitSet, costs: Costs, budget: Int) -> Bool {
  every other: List<Range> {
    if are_short_enough(other, costs)
        and (every position: Int {
          if dirty.has(position) { covers(other, position) }
        }) {
      total_cost(other, costs) > budget
    }
  }
}

// The upper part is all taken, and the lower one has what's left of the budget.
spec fn are_parts(
  lower: Front,
  upper: Front,
  dirty: BitSet,
  resume_point: Int,
  costs: Costs,
  budget: Int,
) -> Bool {
  is_too_dear(dirty, costs, budget)
    and upper.first_left is none
    and upper.is_stretch_of(dirty, resume_point)
    and upper.has_best_cover(costs)
    and lower.is_stretch_of(dirty, 0)
    and lower.has_best_cover(costs)
    and lower.is_longest_within(budget - upper.cover.cost, costs)
}

// The two covers together are within the budget, so they must leave something of the lower part.
proof fn parts_add_up(
  lower: Front,
  upper: Front,
  dirty: BitSet,
  resume_point: Int,
  costs: Costs,
  budget: Int,
) {
  spec positions = lower.positions + upper.positions
  spec ranges = lower.cover.ranges + upper.cover.ranges

  require are_parts(lower, upper, dirty, resume_point, costs, budget)
  require positions.size <= Size.max_items()

  claim lower.first_left is some(left) and left < resume_point
  claim is_cover_of(ranges, positions, costs) and total_cost(ranges, costs) <= budget
  claim every other: List<Range> {
    if lower.first_left is some(left)
        and is_cover_of(other, positions, costs)
        and covers(other, left) {
      total_cost(other, costs) > budget
    }
  } by {
    one_more_is_too_dear(lower, upper, dirty, resume_point, costs, budget, other)
  }

  prove is_cover_of(ranges, positions, costs) and total_cost(ranges, costs) <= budget
}

// If one of the other ranges reaches from `left` to the upper part, they cover the whole line.
// Otherwise they can be split into a cover of each part.
proof fn one_more_is_too_dear(
  lower: Front,
  upper: Front,
  dirty: BitSet,
  resume_point: Int,
  costs: Costs,
  budget: Int,
  other: [Range],
) {
  spec left = lower.first_left else resume_point

  require are_parts(lower, upper, dirty, resume_point, costs, budget), left < resume_point
  require other.size <= Size.max_items()
  require is_cover_of(other, lower.positions + upper.positions, costs), covers(other, left)

  claim total_cost(other, costs) > budget

  prove is_cover_of(other, lower.positions, costs)
  if other.any(range => range.start <= left and range.end > resume_point) { return }

  below = other.filter(range => range.start <= left)
  above = other.filter(range => range.start > left)
  prove total_cost(other, costs) == total_cost(below, costs) + total_cost(above, costs)
  prove is_cover_of(below, lower.positions, costs) and covers(below, left)
  prove is_cover_of(above, upper.positions, costs)
}
