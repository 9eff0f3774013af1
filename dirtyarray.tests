const costs = Costs { per_transfer: 3, per_item: 1, max_length: 4 }

// Returns an array of zeros, and a mirror that's up to date.
fn mirrored(size: Size) -> (DirtyArray<Int>, MirrorId) {
  var array = DirtyArray.new(List.filled(size, 0))
  mirror = array.add_mirror(costs, is_up_to_date: true)
  (array, mirror)
}

fn contents(plan: Plan<Int>) -> Text {
  plan.transfers.map(transfer => "{transfer.start}:{transfer.values}").join(" ")
}

test "a new mirror is sent everything" {
  var array = DirtyArray<Int>.new([1, 2, 3, 4, 5])
  mirror = array.add_mirror(costs)
  plan = array.plan(mirror)
  expect contents(plan) == "0:[1, 2, 3, 4] 4:[5]" and plan.cost == 11
  for transfer in plan.transfers {
    expect not array.is_up_to_date(mirror)
    array.acknowledge(transfer.ticket)
  }

  expect array.is_up_to_date(mirror)
}

test "an empty array is always up to date" {
  var array = DirtyArray<Int>.new([])
  mirror = array.add_mirror(costs)
  expect array.is_up_to_date(mirror) and array.plan(mirror).transfers.is_empty()
}

test "writing an equal value dirties nothing" {
  var array = DirtyArray<Text>.new(["on", "off"])
  mirror = array.add_mirror(costs, is_up_to_date: true)
  array.set(1, "off")
  expect array.is_up_to_date(mirror)
  array.set(1, "on")
  expect array.status(mirror, 1) == :dirty and array.items == ["on", "on"]
}

test "floats are compared by ==, and a NaN is sent only once for each write" {
  var array = DirtyArray<F64>.new([0.0])
  mirror = array.add_mirror(costs, is_up_to_date: true)
  array.set(0, -0.0)
  expect array.is_up_to_date(mirror) and array.items[0].bits() == 0
  array.set(0, 0.0 / 0.0)
  array.acknowledge(array.plan(mirror).transfers[0].ticket)
  expect array.is_up_to_date(mirror)
}

test "a write made after a transfer was planned stays dirty" {
  var (array, mirror) = mirrored(4)
  array.set(1, 7)
  plan = array.plan(mirror)
  array.set(1, 8)
  expect contents(plan) == "1:[7]"
  array.acknowledge(plan.transfers[0].ticket)
  expect contents(array.plan(mirror)) == "1:[8]"
}

test "a failed transfer is planned again, with the latest values" {
  var (array, mirror) = mirrored(4)
  array.set(0, 7)
  array.set(2, 8)
  plan = array.plan(mirror)
  array.set(2, 9)
  array.report_failure(plan.transfers[0].ticket)
  expect contents(array.plan(mirror)) == "0:[7, 0, 9]"
}

test "each mirror has its own costs and its own pace" {
  var (array, near) = mirrored(8)
  far = array.add_mirror(Costs { ..costs, per_transfer: 50, max_length: 8 }, is_up_to_date: true)
  array.set(0, 1)
  array.acknowledge(array.plan(near).transfers[0].ticket)
  array.set(6, 2)
  expect contents(array.plan(near)) == "6:[2]"
  expect contents(array.plan(far)) == "0:[1, 0, 0, 0, 0, 0, 2]"
}

test "a position outside the array is refused" {
  var (array, mirror) = mirrored(4)
  position = each(Int.min_value(), -1, 4, Int.max_value())
  expect array.set(position, 1) fails :out_of_range
  expect array.status(mirror, position) fails :out_of_range
  expect array.is_up_to_date(mirror)
}

test "a ticket that was used can't settle a later transfer" {
  var (array, mirror) = mirrored(4)
  array.set(0, 1)
  ticket = array.plan(mirror).transfers[0].ticket
  array.report_failure(ticket)
  _ = array.plan(mirror)
  expect array.acknowledge(ticket) fails :not_under_way
  expect array.report_failure(ticket) fails :not_under_way
  expect array.status(mirror, 0) == :under_way
}
