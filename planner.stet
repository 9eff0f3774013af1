// Finds the cheapest set of ranges that covers some positions.

pub type Cost = Int where it >= 0
pub type Length = Int where it >= 1

// A transfer of n items costs per_transfer + n * per_item, in any unit, and n is at most
// max_length.
pub data Costs { per_transfer: Cost, per_item: Cost, max_length: Length }

// The positions from start up to, but not including, end.
pub data Range { start: Size, end: Size } where start < end

// The cost is an i128 so that no costs are too large to add up.
pub data Cover { ranges: List<Range>, cost: i128 }

// What a cover adds up to. The fields are in the order in which covers are compared, so a gap that
// saves nothing isn't bridged, and a run isn't split for no reason.
type Tally { cost: i128, items: Int, transfers: Int }

Tally is Ordered

// A place where the last range could start: the dirty position with this index, and the tally of
// the best cover of the positions before it.
type Opening { index: Size, start: Size, before: Tally }

// Returns the tally of the cover whose last range runs from this opening to `end`.
fn Opening.closed_at(self, end: Int, costs: Costs) -> Tally {
  length = end - @start
  Tally {
    cost: @before.cost + costs.per_transfer + i128(costs.per_item) * length,
    items: @before.items + length,
    transfers: @before.transfers + 1,
  }
}

// Returns the best cover of the positions, which have to be in ascending order.
//
// Deciding gap by gap isn't enough, since the limit on length makes one bridge rule out another,
// and the best cut may be in the middle of a run. So this finds the best cover of each prefix of
// the positions, from those of the shorter prefixes. It takes linear time.
pub fn cheapest_cover(positions: [Size], costs: Costs) -> Cover {
  // The openings that are in reach, best first. Growing a range adds the same to each of them, so
  // one that's no better than a later one can be dropped for good.
  var openings = Deque<Opening>()
  var best = Tally { cost: 0, items: 0, transfers: 0 }
  var last_starts = List<Size>()
  for index, position in positions {
    end = position + 1
    newest = Opening { index, start: position, before: best }
    alone = newest.closed_at(end, costs)
    while openings.last() is some(rival) and rival.closed_at(end, costs) >= alone {
      openings.pop_back()
    }

    openings.push_back(newest)
    while end - openings[0].start > costs.max_length { openings.pop_front() }
    best = openings[0].closed_at(end, costs)
    last_starts.push(openings[0].index)
  }

  Cover { ranges: trace_back(positions, last_starts), cost: best.cost }
}

// last_starts[i] is the index at which the last range starts, in the best cover of positions[..=i].
fn trace_back(positions: [Size], last_starts: [Size]) -> List<Range> {
  var ranges = List<Range>(), left = positions.size
  while left > 0 {
    first = last_starts[left - 1]
    ranges.push(Range { start: positions[first], end: positions[left - 1] + 1 })
    left = first
  }

  ranges.reverse()
  ranges
}
