// Decides which dirty positions a plan takes. They stand in line: first those from the resume point
// up, and then those below it, from 0 up.
import bitset { BitSet }
import ./planner { Costs, Search }

// The positions that are taken, in ascending order, and the first in line that's left.
pub data Front { positions: List<Size>, first_left: Size? }

// Returns as many from the front of the line as can be covered within the budget. Each search stops
// where its budget runs out, so the time doesn't depend on how long the line is.
pub fn front_within(dirty: BitSet, resume_point: Size, costs: Costs, budget: i128) -> Front {
  (upper, upper_cost) = stretch_within(dirty, resume_point, costs, budget)
  if upper.first_left is not none or resume_point == 0 { return upper }

  // One transfer can serve both ends of the line, so the whole may cost less than its two parts.
  (whole, _) = stretch_within(dirty, 0, costs, budget)
  if whole.first_left is none { return whole }

  // Such a transfer would cover all that's between them too. So as something has to be left, the
  // two parts are paid for separately.
  (lower, _) = stretch_within(dirty, 0, costs, budget - upper_cost)
  Front { positions: lower.positions + upper.positions, first_left: lower.first_left }
}

// Returns as many of the dirty positions from `start` up as can be covered within the budget, and
// what that costs.
fn stretch_within(dirty: BitSet, start: Size, costs: Costs, budget: i128) -> (Front, i128) {
  var search = Search.new(costs), positions = List<Size>(), cost: i128 = 0
  var next = dirty.first_from(start)
  while next is some(position) {
    search.add(position)
    if search.cost() > budget { break }
    positions.push(position)
    cost = search.cost()
    next = dirty.first_from(position + 1)
  }

  (Front { positions, first_left: next }, cost)
}
