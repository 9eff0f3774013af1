// Decides which dirty positions a plan takes. They stand in line: first those from the resume point
// up, and then those below it, from 0 up.
import bitset { BitSet }
import ./planner { Costs, Cover, Search }

// The positions that are taken, in ascending order, with their best cover and the first in line
// that's left.
pub data Front { positions: List<Size>, cover: Cover, first_left: Size? }

pub fn front_of(take positions: List<Size>, costs: Costs, first_left: Size?) -> Front {
  cover = planner.cheapest_cover(positions, costs)
  Front { positions, cover, first_left }
}

// Returns as many from the front of the line as can be covered within the budget. Each search stops
// where its budget runs out, so the time doesn't depend on how long the line is.
pub fn front_within(dirty: BitSet, resume_point: Size, costs: Costs, budget: i128) -> Front {
  upper = stretch_within(dirty, resume_point, costs, budget)
  if upper.first_left is not none or resume_point == 0 { return upper }

  // One transfer can serve both ends of the line, so the whole may cost less than its two parts.
  whole = stretch_within(dirty, 0, costs, budget)
  if whole.first_left is none { return whole }

  // Such a transfer would cover all that's between them too. So as something has to be left, the
  // two parts are paid for separately.
  lower = stretch_within(dirty, 0, costs, budget - upper.cover.cost)
  front_of(lower.positions + upper.positions, costs, lower.first_left)
}

// Returns as many of the dirty positions from `start` up as can be covered within the budget.
fn stretch_within(dirty: BitSet, start: Size, costs: Costs, budget: i128) -> Front {
  var search = Search.new(costs), positions = List<Size>(), cost: i128 = 0
  var next = dirty.first_from(start)
  while next is some(position) {
    search.add(position)
    if search.cost() > budget { break }
    positions.push(position)
    cost = search.cost()
    next = dirty.first_from(position + 1)
  }

  cover = Cover { ranges: search.ranges_for(positions), cost }
  Front { positions, cover, first_left: next }
}
