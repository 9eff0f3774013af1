// Plans with a budget, as a user would make them.
import dirtyarray { Costs, DirtyArray, MirrorId }
import ./helpers { deliver, mirrored, summary, wire }

fn after_the_usual_writes() -> (DirtyArray<Int>, MirrorId) {
  var (array, mirror) = mirrored()
  array.set(3, 7)
  array.write(5, [8, 9])
  array.set(20, 1)
  (array, mirror)
}

test "a plan takes as much as its budget can pay for" {
  var (array, mirror) = after_the_usual_writes()
  (budget, expected) = each(
    (13, "3:[7, 0, 8, 9] 20:[1] costs 13, leaves 0"),
    (7, "3:[7, 0, 8] costs 7, leaves 2"),
    (6, "3:[7] costs 5, leaves 3"),
    (12, "3:[7, 0, 8, 9] costs 8, leaves 1"),
  )

  expect summary(array.plan(mirror, budget)) == expected
}

test "what a plan leaves stays dirty, and goes in a later one" {
  var (array, mirror) = after_the_usual_writes()
  plan = array.plan(mirror, budget: 12)
  expect array.status(mirror, 20) == :dirty and array.price(mirror) == 5
  array.acknowledge(plan.transfers[0].ticket)
  expect not array.is_up_to_date(mirror)
  expect deliver(edit array, mirror, 5) == "20:[1] costs 5, leaves 0"
  expect array.is_up_to_date(mirror)
}

test "a budget that's negative, or can't pay for one dirty position, is refused" {
  var (array, mirror) = after_the_usual_writes()
  expect array.plan(mirror, budget: 4) fails :budget_too_small
  expect array.plan(mirror, budget: -1) fails :budget_too_small
  expect array.price(mirror) == 13 and array.tickets_under_way(mirror).is_empty()
  expect array.plan(mirror).left == 0
  expect summary(array.plan(mirror, budget: 0)) == "costs 0, leaves 0"
  expect array.plan(mirror, budget: -1) fails :budget_too_small
  array.remove_mirror(mirror)
  expect array.plan(mirror, budget: -1) fails :unknown_mirror
}

test "a run that keeps changing doesn't hold up the rest" {
  var (array, mirror) = mirrored()
  array.write(0, List.filled(6, 1))
  array.set(30, 9)
  expect deliver(edit array, mirror, 8) == "0:[1, 1, 1, 1] costs 8, leaves 3"
  array.write(0, List.filled(6, 2))
  expect deliver(edit array, mirror, 8) == "4:[2, 2] costs 6, leaves 5"
  array.write(0, List.filled(6, 3))
  expect summary(array.plan(mirror, budget: 11)) == "0:[3, 3] 30:[9] costs 11, leaves 4"
  expect summary(array.plan(mirror, budget: 8)) == "2:[3, 3, 3, 3] costs 8, leaves 0"
}

test "a budget that meets the price gives the ordinary plan, wherever the resume point is" {
  var (array, mirror) = mirrored()
  array.write(0, [1, 2, 3, 4, 5, 6])
  expect deliver(edit array, mirror, 7) == "0:[1, 2, 3] costs 7, leaves 3"
  array.write(0, [7, 8, 9])
  (budget, expected) =
    each((10, "0:[7, 8, 9, 4, 5, 6] costs 10, leaves 0"), (9, "3:[4, 5, 6] costs 7, leaves 3"))

  expect summary(array.plan(mirror, budget)) == expected
}

test "only a plan moves the resume point, and one that leaves nothing puts it back to 0" {
  var (array, mirror) = after_the_usual_writes()
  array.set(28, 2)
  lost = array.plan(mirror, budget: 8)
  expect summary(lost) == "3:[7, 0, 8, 9] costs 8, leaves 2"
  array.report_failure(lost.transfers[0].ticket)
  next = array.plan(mirror, budget: 5)
  expect summary(next) == "20:[1] costs 5, leaves 5"
  array.set(20, 6)
  array.acknowledge(next.transfers[0].ticket)
  expect array.status(mirror, 20) == :dirty
  array.mark_all_dirty(mirror)
  expect array.plan(mirror, budget: 4) fails :budget_too_small
  expect summary(array.plan(mirror, budget: 6)) == "28:[2, 0] costs 6, leaves 30"
  whole = array.plan(mirror)
  expect whole.transfers.map(sent => (sent.start, sent.values.size)) == [(0, 16), (16, 16)]
  expect whole.cost == 40
  array.set(1, 1)
  array.set(31, 1)
  expect summary(array.plan(mirror, budget: 5)) == "1:[1] costs 5, leaves 1"
}

test "each mirror has its own resume point" {
  var (array, first) = mirrored()
  second = array.add_mirror(wire, is_up_to_date: true)
  array.set(3, 7)
  array.set(20, 1)
  expect summary(array.plan(first, budget: 5)) == "3:[7] costs 5, leaves 1"
  array.set(1, 2)
  expect summary(array.plan(second, budget: 5)) == "1:[2] costs 5, leaves 2"
  expect summary(array.plan(first, budget: 5)) == "20:[1] costs 5, leaves 1"
}

test "a budget can be more than an Int holds" {
  var array = DirtyArray<Int>.new([0, 0])
  most = Int.max_value()
  mirror = array.add_mirror(Costs { per_transfer: most, per_item: most, max_length: 1 })
  expect array.plan(mirror, budget: 18446744073709551613) fails :budget_too_small
  expect summary(array.plan(mirror, budget: 36893488147419103227))
    == "0:[0] costs 18446744073709551614, leaves 1"
}

test "a link that costs nothing takes everything on a budget of 0" {
  var array = DirtyArray<Int>.new([1, 2, 3])
  mirror = array.add_mirror(Costs { per_transfer: 0, per_item: 0, max_length: 2 })
  expect summary(array.plan(mirror, budget: 0)) == "0:[1, 2] 2:[3] costs 0, leaves 0"
}

test "a position waits no longer than the README says, even if all else is always dirty" {
  var (array, mirror) = mirrored()
  (budget, pays_for) = each((5, 1), (7, 3), (9, 5), (20, 16), (26, 18))
  var waits = List.filled(32, 0)
  for _ in 0..100 {
    array.mark_all_dirty(mirror)
    _ = array.plan(mirror, budget)
    for position, edit wait in waits {
      wait = if array.status(mirror, position) == :dirty { wait + 1 } else { 0 }
      expect wait <= array.items.size.ceil_div(pays_for)
    }
  }
}

test "a change at the bottom of a display arrives, though the top is too much for the link" {
  var display = DirtyArray.new(List.filled(1024, 0))
  mirror = display.add_mirror(wire, is_up_to_date: true)
  display.set(1000, 1)
  for tick in 1..=2 {
    display.write(0, List.filled(256, tick))
    _ = deliver(edit display, mirror, 300)
  }

  expect display.status(mirror, 1000) == :clean
}
