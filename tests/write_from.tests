// Writes that come from a device, as a user would make them.
import dirtyarray { DirtyArray }
import ./helpers { desk_and_screen, send, summary, wire }

test "a device's change goes to the other mirrors, and not back to it" {
  var (array, desk, screen) = desk_and_screen()
  array.write_from(desk, 10, [5, 6])
  expect array.items == List.filled(10, 0) + [5, 6] + List.filled(20, 0)
  expect array.is_up_to_date(desk) and array.price(desk) == 0
  expect summary(array.plan(screen)) == "10:[5, 6] costs 6, leaves 0"
}

test "only what a device changes is dirty for the others, and later writes are as usual" {
  var (array, desk, screen) = desk_and_screen()
  array.write_from(desk, 2, [0, 7, 0])
  for position in 0..32 {
    expect array.status(screen, position) == if position == 3 { :dirty } else { :clean }
  }

  array.set(3, 7)
  expect array.is_up_to_date(desk)
  array.set(3, 8)
  expect summary(array.plan(desk)) == "3:[8] costs 5, leaves 0"
}

test "a device's value wins over one that was waiting for a plan" {
  var (array, desk, screen) = desk_and_screen()
  array.write(4, [1, 2, 3])
  array.set(20, 9)
  array.write_from(desk, 4, [1, 8])
  expect summary(array.plan(desk)) == "6:[3] 20:[9] costs 10, leaves 0"
  expect summary(array.plan(screen)) == "4:[1, 8, 3] 20:[9] costs 12, leaves 0"
}

test "adopting all that a device holds needs no transfers to it" {
  var (array, desk, screen) = desk_and_screen()
  third = array.add_mirror(wire)
  array.write_from(third, 0, List.filled(32, 0))
  for mirror in [desk, screen, third] { expect array.is_up_to_date(mirror) }
}

test "a plan bridges a device's own change like any other gap" {
  var (array, desk, _) = desk_and_screen()
  array.set(3, 7)
  array.set(6, 9)
  array.write_from(desk, 4, [2])
  expect summary(array.plan(desk)) == "3:[7, 2, 0, 9] costs 8, leaves 0"
}

test "a device's change doesn't move the resume point, even if it's at that point" {
  var (array, desk, _) = desk_and_screen()
  array.write(0, List.filled(6, 1))
  array.set(30, 9)
  plan = array.plan(desk, budget: 8)
  expect summary(plan) == "0:[1, 1, 1, 1] costs 8, leaves 3"
  array.acknowledge(plan.transfers[0].ticket)
  array.set(0, 2)
  array.write_from(desk, 4, [5])
  expect array.price(desk) == 15
  expect summary(array.plan(desk, budget: 5)) == "5:[1] costs 5, leaves 2"
}

test "an unknown mirror is refused first, and then values that don't fit" {
  var (array, desk, screen) = desk_and_screen()
  expect array.write_from(desk, 31, [1, 2]) fails :out_of_range
  expect array.write_from(desk, each(-1, Int.min_value(), Int.max_value()), [1]) fails :out_of_range
  array.write_from(desk, 32, [])
  expect array.is_up_to_date(desk)
  array.remove_mirror(desk)
  expect array.write_from(desk, 0, [1]) fails :unknown_mirror
  expect array.write_from(desk, 40, [1]) fails :unknown_mirror
  expect array.items == List.filled(32, 0) and array.is_up_to_date(screen)
}

test "a write that's refused leaves its positions dirty" {
  var (array, desk, _) = desk_and_screen()
  array.set(31, 1)
  expect array.write_from(desk, 31, [1, 2]) fails :out_of_range
  expect array.status(desk, 31) == :dirty
}

test "a transfer that may have overwritten a device's change has it sent back" {
  var (array, desk, _) = desk_and_screen()
  array.set(3, 7)
  ticket = send(edit array, desk).ticket
  if each(true, false) { array.set(3, 9) }  // Then the device's value is no change to the array.
  array.write_from(desk, 3, [9])
  expect array.price(desk) == 0 and array.tickets_under_way(desk) == [ticket]
  if each(true, false) { array.acknowledge(ticket) } else { array.report_failure(ticket) }
  expect summary(array.plan(desk)) == "3:[9] costs 5, leaves 0"
}

test "a transfer can overwrite a device's change in a gap that it bridges, but not outside it" {
  var (array, desk, _) = desk_and_screen()
  array.write(3, [7, 0, 8])
  ticket = send(edit array, desk).ticket
  array.write_from(desk, 4, [2, 8, 1])
  array.acknowledge(ticket)
  expect summary(array.plan(desk)) == "4:[2] costs 5, leaves 0"
}

test "equal values from a device leave what's under way as it was" {
  var (array, desk, _) = desk_and_screen()
  array.set(3, 7)
  ticket = send(edit array, desk).ticket
  array.write_from(desk, 2, [0, 7, 0])
  expect array.status(desk, 3) == :under_way
  array.acknowledge(ticket)
  expect array.is_up_to_date(desk)
}

test "a fader that keeps moving is sent nothing, if each tick's reports come first" {
  var (array, desk, _) = desk_and_screen()
  array.set(3, -1)
  ticket = send(edit array, desk).ticket
  arrival = each(1, 5)
  for tick in 1..=100 {
    if tick == arrival { array.acknowledge(ticket) }
    array.write_from(desk, 3, [tick])
    expect array.plan(desk).transfers.is_empty()
  }

  expect array.is_up_to_date(desk)
}

test "a NaN from a device is dirty for the others each time, and never for itself" {
  var array = DirtyArray<F64>.new([0.0 / 0.0])
  chip = array.add_mirror(wire)
  screen = array.add_mirror(wire, is_up_to_date: true)
  array.write_from(chip, 0, [0.0 / 0.0])
  expect array.is_up_to_date(chip) and array.status(screen, 0) == :dirty
}
