// Decides which dirty positions a plan takes. They stand in line: first those from the resume point
// up, and then those below it, from 0 up.
import bitset { BitSet }
import ./planner {
  Costs, Cover, Range, Search, are_short_enough, covers, is_ascending, is_best_cover_of,
  is_cover_of, total_cost,
}

part proofs/line

pub spec fn is_ahead(position: Int, other: Int, resume_point: Int) -> Bool {
  if (position < resume_point) == (other < resume_point) {
    position < other
  } else {
    other < resume_point
  }
}

// The positions that are taken, in ascending order, with their best cover and the first in line
// that's left.
pub data Front { positions: List<Size>, cover: Cover, first_left: Size? }

// It has just the dirty positions that are ahead of the first that's left.
pub spec fn Front.is_front_of(self, dirty: BitSet, resume_point: Int) -> Bool {
  (if @first_left is some(left) { dirty.has(left) }) and every position: Int {
    @takes(position)
      == (dirty.has(position)
        and if @first_left is some(left) { is_ahead(position, left, resume_point) })
  }
}

pub spec fn Front.takes(self, position: Int) -> Bool {
  any taken in @positions { taken == position }
}

pub spec fn Front.has_best_cover(self, costs: Costs) -> Bool {
  is_ascending(@positions)
    and is_best_cover_of(@cover.ranges, @positions, costs)
    and @cover.cost == total_cost(@cover.ranges, costs)
}

// It's within the budget, and no cover that has the next position too would be.
pub spec fn Front.is_longest_within(self, budget: Int, costs: Costs) -> Bool {
  0 <= @cover.cost <= budget
    and if @first_left is some(left) {
      every other: List<Range> {
        if is_cover_of(other, @positions, costs) and covers(other, left) {
          total_cost(other, costs) > budget
        }
      }
    }
}

// Returns the whole line.
pub fn whole(dirty: BitSet, costs: Costs) -> Front {
  claim result.first_left is none and result.is_front_of(dirty, 0) and result.has_best_cover(costs)

  positions = dirty.list()
  cover = planner.cheapest_cover(positions, costs)
  Front { positions, cover, first_left: none }
}

// Returns as many from the front of the line as can be covered within the budget. Each search stops
// where its budget runs out, so the time doesn't depend on how long the line is.
pub fn front_within(dirty: BitSet, resume_point: Size, costs: Costs, budget: i128) -> Front {
  proved require budget >= 0
  claim result.is_front_of(dirty, resume_point)
  claim result.has_best_cover(costs)
  claim result.is_longest_within(budget, costs)

  upper = stretch_within(dirty, resume_point, costs, budget)
  if upper.first_left is not none or resume_point == 0 { return upper }

  // One transfer can serve both ends of the line, so the whole may cost less than its two parts.
  from_zero = stretch_within(dirty, 0, costs, budget)
  if from_zero.first_left is none { return from_zero }

  // Such a transfer would cover all that's between them too. So as something has to be left, the
  // two parts are paid for separately.
  lower = stretch_within(dirty, 0, costs, budget - upper.cover.cost)
  spec parts = (lower, upper)
  positions = lower.positions + upper.positions
  proof parts_add_up(parts.0, parts.1, dirty, resume_point, costs, budget)
  cover = planner.cheapest_cover(positions, costs)
  Front { positions, cover, first_left: lower.first_left }
}

// Returns as many of the dirty positions from `start` up as can be covered within the budget.
fn stretch_within(dirty: BitSet, start: Size, costs: Costs, budget: i128) -> Front {
  proved require budget >= 0
  claim result.is_stretch_of(dirty, start)
  claim result.has_best_cover(costs)
  claim result.is_longest_within(budget, costs)

  var search = Search.new(costs), positions = List<Size>(), cost: i128 = 0
  var reached = start, next = dirty.first_from(start)
  while next is some(position) {
    invariant search.costs == costs and search.positions() == positions

    // So far it has every dirty position before the next, and can pay for them.
    invariant is_stretch(positions, next, dirty, start)
      and 0 <= cost <= budget
      and cost == search.cost_of_first(positions.size)
    decreases (1 << 57) - reached

    if position < reached { never }  // So even a check without the claims sees that this ends.
    search.add(position)
    if search.cost() > budget { break }
    positions.push(position)
    cost = search.cost()
    reached = position + 1
    next = dirty.first_from(reached)
  }

  cover = Cover { ranges: search.ranges_for(positions), cost }
  Front { positions, cover, first_left: next }
}
