import ./tests/helpers { Reach, wire }

fn front(dirty: [Size], resume_point: Size, budget: Int) -> Text {
  taken = front_within(BitSet.of(dirty), resume_point, wire, budget)
  if taken.first_left is some(left) { "{taken.positions} {left}" } else { "{taken.positions}" }
}

test "the front may end in the middle of a run, and skips nothing" {
  expect front([3, 5, 6, 20], 0, 7) == "[3, 5] 6"
  expect front([3, 10, 11, 12], 0, 9) == "[3] 10"
}

test "the line goes on from 0 after the last position" {
  expect front([0, 1, 2, 30], 30, 11) == "[0, 1, 30] 2"
  expect front([0, 1, 2, 30], 30, 9) == "[30] 0"
  expect front([0, 1, 2], 30, 6) == "[0, 1] 2"
}

test "the whole line can cost less than its two parts" {
  expect front([0, 1, 2, 3, 4, 5], 3, 10) == "[0, 1, 2, 3, 4, 5]"
  expect front([0, 1, 2, 3, 4, 5], 3, 9) == "[3, 4, 5] 0"
}

// The model. It prices every front of the line, from the longest down.
fn longest_front(dirty: [Size], resume_point: Size, costs: Costs, budget: Int) -> Front {
  line = dirty.filter(at => at >= resume_point) + dirty.filter(at => at < resume_point)
  for count in reverse 1..=line.size {
    positions = line[..count].sorted()
    cover = planner.cheapest_cover(positions, costs)
    if cover.cost <= budget {
      return Front { positions, cover, first_left: line.get(count) }
    }
  }

  Front { positions: [], cover: Cover { ranges: [], cost: 0 }, first_left: line.first() }
}

fn check_front(dirty: [Size], resume_point: Size, costs: Costs, budget: Int) {
  expect front_within(BitSet.of(dirty), resume_point, costs, budget)
    == longest_front(dirty, resume_point, costs, budget)
}

test "every line of six positions gives its longest front, for every budget" {
  costs = Costs { per_transfer: each(0, 1, 3), per_item: each(0, 1), max_length: each(1, 2, 3, 6) }
  resume_point = each(0..6)
  for pattern in 0..1 << 6 {
    dirty = List<Size>.filled_by(6, at => at).filter(at => (pattern >> at) & 1 == 1)
    for budget in 0..=planner.cheapest_cover(dirty, costs).cost {
      check_front(dirty, resume_point, costs, Int(budget))
    }
  }
}

type Small = Int where 0 <= it <= 12

test "longer lines give their longest front" (
  positions: List<u8>,
  resume_point: u8,
  per_transfer: Small,
  per_item: Small,
  max_length: Reach,
  share: u8,
) {
  dirty = BitSet.of(positions.map(at => Size(at))).list()
  costs = Costs { per_transfer, per_item, max_length }
  budget = planner.cheapest_cover(dirty, costs).cost * share / 255
  check_front(dirty, resume_point, costs, Int(budget))
}
