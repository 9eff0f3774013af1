// Why the count is right, and why a plan sends only its front and bridges no gap in vain. None of
// this is compiled.
part of ledger

proof fn count_changes_by_one(before: BitSet, after: BitSet, position: Size, limit: Size) {
  require position < limit
  require every n in 0..limit { n == position or before.has(n) == after.has(n) }
  claim count_below(after, limit) - Int(after.has(position))
    == count_below(before, limit) - Int(before.has(position))
  claim 0 <= count_below(after, limit) <= limit

  count_differs_at(
    range_list(0, limit),
    position,
    n => is_member(n, before),
    n => is_member(n, after),
  )
}

proof fn count_is_zero_if_empty(positions: BitSet, limit: Size) {
  claim (count_below(positions, limit) == 0) == every n in 0..limit { not positions.has(n) }
}

// A range that had the first position that's left would have taken it at no cost. Each starts and
// ends ahead of that one, so all of it is ahead. And any one position can be paid for.
proof fn front_is_sent_alone(
  front: Front,
  dirty: BitSet,
  resume_point: Int,
  costs: Costs,
  budget: Int,
) {
  spec ranges = front.cover.ranges

  require front.is_front_of(dirty, resume_point), front.has_best_cover(costs)
  require ranges.size <= Size.max_items()
  require if front.first_left is some(left) { left < 1 << 48 }
  require if front.first_left is not none {
    front.is_longest_within(budget, costs) and budget >= planner.transfer_cost(1, costs)
  }

  claim every range in ranges { dirty.has(range.start) and dirty.has(range.end - 1) }
  claim if front.first_left is some(left) {
    ranges.size > 0 and every range in ranges {
      every position in range.start..range.end { is_ahead(position, left, resume_point) }
    }
  }

  if front.first_left is some(left) {
    prove not covers(ranges, left)  // Otherwise the front wouldn't be the longest.
    alone = [Range { start: left, end: left + 1 }]
    prove covers(alone, left) and total_cost(alone, costs) <= budget
  }
}

spec fn is_best_cover(ranges: [Range], taken: [Size], dirty: BitSet, costs: Costs) -> Bool {
  planner.is_best_cover_of(ranges, taken, costs)
    and (every range in ranges { range.end <= 1 << 48 })
    and every position in taken { dirty.has(position) }
}

proof fn all_bridges_pay(ranges: [Range], taken: [Size], dirty: BitSet, costs: Costs) {
  require ranges.size <= Size.max_items()  // A user's release doesn't take this for granted.
  require is_best_cover(ranges, taken, dirty, costs)
  claim every range in ranges { bridges_pay(range.start, range.end, dirty, costs) }

  prove every index, range in ranges {
    every start in range.start + 1..range.end {
      every end in start + 1..range.end {
        if (every position in start..end { not dirty.has(position) }) {
          costs.per_item * (end - start) < costs.per_transfer
        }
      }
    }
  } by {
    bridge_pays(ranges, taken, dirty, costs, index, start, end)
  }
}

// Leaving out the gap from `start` to `end` would give another cover, with fewer items. That isn't
// better, so it has to cost more.
proof fn bridge_pays(
  ranges: [Range],
  taken: [Size],
  dirty: BitSet,
  costs: Costs,
  index: Size,
  start: Size,
  end: Size,
) {
  require index < ranges.size, ranges[index].start < start < end < ranges[index].end
  require is_best_cover(ranges, taken, dirty, costs)
  require every position in start..end { not dirty.has(position) }
  claim costs.per_item * (end - start) < costs.per_transfer

  left = Range { start: ranges[index].start, end: start }
  right = Range { start: end, end: ranges[index].end }
  split = ranges.without(index) + [left, right]
  room_for_one_more(ranges, index, ranges.size - 1)
  prove planner.is_cover_of(split, taken, costs)

  // Splitting adds a transfer, and saves the gap's items.
  prove total_cost(split, costs)
    == total_cost(ranges, costs) + costs.per_transfer - costs.per_item * (end - start)
}

// Each range takes up a position, and the one at `wide` takes up more. So splitting that one can't
// make more ranges than a List can hold.
proof fn room_for_one_more(ranges: [Range], wide: Size, last: Int) {
  require are_in_order(ranges), 0 <= last < ranges.size, wide < ranges.size
  require ranges[wide].end - ranges[wide].start > 1
  claim ranges[last].end > if last >= wide { last + 1 } else { last }
  decreases last

  if last > 0 { room_for_one_more(ranges, wide, last - 1) }
}
