import ./tests/helpers { Reach }

fn cover_text(positions: [Size], per_transfer: Cost, per_item: Cost, max_length: Length) -> Text {
  cover = cheapest_cover(positions, Costs { per_transfer, per_item, max_length })
  cover.ranges.map(range => "{range.start}..{range.end}").join(" ")
}

test "nothing dirty needs no transfers" {
  cover = cheapest_cover([], Costs { per_transfer: 5, per_item: 1, max_length: 8 })
  expect cover.ranges.is_empty() and cover.cost == 0
}

test "a gap is bridged if that's cheaper, and not if it's a tie" {
  expect cover_text([0, 3], 3, 1, 99) == "0..4"
  expect cover_text([0, 4], 3, 1, 99) == "0..1 4..5"
  expect cover_text([0, 5], 3, 1, 99) == "0..1 5..6"
}

test "a long run is cut into full transfers, with the remainder last" {
  expect cover_text(List.filled_by(10, i => i), 3, 1, 4) == "0..4 4..8 8..10"
}

test "a run of any length is cut that way, whatever is free" {
  costs = Costs { per_transfer: each(0, 3), per_item: each(0, 1), max_length: each(1..=5) }
  for size in 1..=16 {
    ranges = cheapest_cover(List.filled_by(size, i => i), costs).ranges
    expect ranges.map(range => range.start)
      == List.filled_by(size.ceil_div(costs.max_length), i => i * costs.max_length)
  }
}

test "the limit on length is spent on the better of two bridges" {
  expect cover_text([0, 4, 6], 10, 1, 5) == "0..1 4..7"
}

test "a run that would fit in one transfer is cut if that saves a transfer" {
  expect cover_text([0, 2, 3, 4, 5, 7], 10, 1, 4) == "0..4 4..8"
}

test "what's free is still not wasted" {
  expect cover_text([0, 1, 2, 4], 0, 1, 99) == "0..3 4..5"
  expect cover_text([0, 1, 2, 4], 0, 0, 99) == "0..3 4..5"
  expect cover_text([0, 4, 5], 1, 0, 5) == "0..1 4..6"
}

test "the largest costs don't overflow" {
  most = Int.max_value()
  costs = Costs { per_transfer: most, per_item: most, max_length: most }
  cover = cheapest_cover([0, 1, 1 << 47], costs)
  expect cover.ranges.size == 2 and cover.cost == i128(most) * 5
}

test "a search knows the cost so far, after each position" {
  var search = Search.new(Costs { per_transfer: 4, per_item: 1, max_length: 16 })
  expect search.cost() == 0
  for (position, cost) in [(3, 5), (5, 7), (6, 8), (20, 13)] {
    search.add(position)
    expect search.cost() == cost
  }
}

// The model. It tries every length of transfer at every position, dirty or not, and returns the
// least (cost, items, transfers).
fn least_totals(dirty: [Bool], costs: Costs) -> (Int, Int, Int) {
  var least = List.filled(dirty.size + 1, (0, 0, 0))
  for start in reverse 0..dirty.size {
    var options = List<(Int, Int, Int)>()
    if not dirty[start] { options.push(least[start + 1]) }
    for length in 1..=min(costs.max_length, dirty.size - start) {
      (cost, items, transfers) = least[start + length]
      own_cost = costs.per_transfer + costs.per_item * length
      options.push((cost + own_cost, items + length, transfers + 1))
    }

    least[start] = options.min() else panic("one item always fits")
  }

  least[0]
}

fn check_cover(dirty: [Bool], costs: Costs) {
  var positions = List<Size>()
  for position, is_dirty in dirty {
    if is_dirty { positions.push(position) }
  }

  cover = cheapest_cover(positions, costs)
  var left = copy dirty, reached = 0, items = 0
  for range in cover.ranges {
    expect reached <= range.start and range.end - range.start <= costs.max_length
    left[range.start..range.end].fill(false)
    reached = range.end
    items += range.end - range.start
  }

  cost = costs.per_transfer * cover.ranges.size + costs.per_item * items
  expect not left.has(true)
  expect cover.cost == cost
  expect (cost, items, cover.ranges.size) == least_totals(dirty, costs)
}

test "every pattern of ten positions gets the best cover" {
  costs = Costs {
    per_transfer: each(0, 1, 2, 3, 7),
    per_item: each(0, 1, 2),
    max_length: each(1, 2, 3, 4, 6, 10),
  }

  for pattern in 0..1 << 10 {
    check_cover(List.filled_by(10, bit => (pattern >> bit) & 1 == 1), costs)
  }
}

type Stretch = Int where 0 <= it <= 12

test "longer patterns get the best cover" (
  stretches: List<(Stretch, Stretch)>,
  per_transfer: u8,
  per_item: Stretch,
  max_length: Reach,
) {
  var dirty = List<Bool>()
  for (gap, run) in stretches {
    dirty.grow_by(gap, false)
    dirty.grow_by(run, true)
  }

  check_cover(dirty, Costs { per_transfer, per_item, max_length })
}
