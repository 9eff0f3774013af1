// Why the best cover bridges no gap in vain. None of this is compiled.
part of ledger

spec fn is_best_cover(ranges: [Range], dirty: BitSet, costs: Costs) -> Bool {
  are_in_order(ranges)
    and (every range in ranges { range.end <= 1 << 48 })
    and are_short_enough(ranges, costs)
    and covers_all(ranges, dirty)
    and every other: List<Range> {
      if are_short_enough(other, costs) and covers_all(other, dirty) {
        totals_of(ranges, costs).is_as_good_as(totals_of(other, costs))
      }
    }
}

proof fn all_bridges_pay(ranges: [Range], dirty: BitSet, costs: Costs) {
  require ranges.size <= Size.max_items()  // A user's release doesn't take this for granted.
  require is_best_cover(ranges, dirty, costs)
  claim every range in ranges { bridges_pay(range.start, range.end, dirty, costs) }

  prove every index, range in ranges {
    every start in range.start + 1..range.end {
      every end in start + 1..range.end {
        if (every position in start..end { not dirty.has(position) }) {
          costs.per_item * (end - start) < costs.per_transfer
        }
      }
    }
  } by {
    bridge_pays(ranges, dirty, costs, index, start, end)
  }
}

// Leaving out the gap from `start` to `end` would give another cover, with fewer items. That isn't
// better, so it has to cost more.
proof fn bridge_pays(
  ranges: [Range],
  dirty: BitSet,
  costs: Costs,
  index: Size,
  start: Size,
  end: Size,
) {
  require index < ranges.size, ranges[index].start < start < end < ranges[index].end
  require is_best_cover(ranges, dirty, costs)
  require every position in start..end { not dirty.has(position) }
  claim costs.per_item * (end - start) < costs.per_transfer

  left = Range { start: ranges[index].start, end: start }
  right = Range { start: end, end: ranges[index].end }
  split = ranges.without(index) + [left, right]
  room_for_one_more(ranges, index, ranges.size - 1)
  prove are_short_enough(split, costs)

  // Splitting adds a transfer, and saves the gap's items.
  prove total_cost(split, costs)
    == total_cost(ranges, costs) + costs.per_transfer - costs.per_item * (end - start)
}

// Each range takes up a position, and the one at `wide` takes up more. So splitting that one can't
// make more ranges than a List can hold.
proof fn room_for_one_more(ranges: [Range], wide: Size, last: Int) {
  require are_in_order(ranges), 0 <= last < ranges.size, wide < ranges.size
  require ranges[wide].end - ranges[wide].start > 1
  claim ranges[last].end > if last >= wide { last + 1 } else { last }
  decreases last

  if last > 0 { room_for_one_more(ranges, wide, last - 1) }
}
