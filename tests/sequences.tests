// Short stories in which several kinds of call meet, as a user would make them.
import dirtyarray { DirtyArray }
import ./helpers { deliver, desk_and_screen, send, summary, wire }

test "a value that's changed back before any plan is still sent" {
  var (array, desk, screen) = desk_and_screen()
  array.set(3, 7)
  array.set(3, 0)
  for mirror in [desk, screen] {
    expect summary(array.plan(mirror)) == "3:[0] costs 5, leaves 0"
  }
}

test "a reading between two plans with a budget doesn't move the resume point" {
  var (array, desk, screen) = desk_and_screen()
  array.write(0, List.filled(6, 1))
  array.set(30, 9)
  expect deliver(edit array, desk, 8) == "0:[1, 1, 1, 1] costs 8, leaves 3"
  array.set(0, 2)
  array.record_reading(desk, 1, [5])
  expect summary(array.plan(desk, budget: 6)) == "4:[1, 1] costs 6, leaves 2"
  expect summary(array.plan(screen)) == "0:[2, 5, 1, 1, 1, 1] 30:[9] costs 15, leaves 0"
}

test "a reading can replace a write that another mirror is still owed" {
  var (array, desk, screen) = desk_and_screen()
  array.set(3, 7)
  array.acknowledge(send(edit array, desk).ticket)
  array.record_reading(desk, 3, [5])
  expect array.is_up_to_date(desk)
  expect summary(array.plan(screen)) == "3:[5] costs 5, leaves 0"
}

test "removing a mirror leaves another's transfer under way" {
  var (array, desk, screen) = desk_and_screen()
  array.set(3, 7)
  to_desk = send(edit array, desk)
  to_screen = send(edit array, screen)
  array.remove_mirror(desk)
  expect array.acknowledge(to_desk.ticket) fails :unknown_mirror
  expect array.status(screen, 3) == :under_way
  array.acknowledge(to_screen.ticket)
  expect array.is_up_to_date(screen)
}

test "a failure isn't owed to a mirror that was added meanwhile" {
  var (array, desk, screen) = desk_and_screen()
  array.set(3, 7)
  transfer = send(edit array, desk)
  third = array.add_mirror(wire, is_up_to_date: true)
  array.report_failure(transfer.ticket)
  expect array.price(desk) == 5 and array.price(screen) == 5
  expect array.is_up_to_date(third)
}

test "an older transfer keeps a clean mirror from being up to date, and can still spoil it" {
  var (array, desk, _) = desk_and_screen()
  array.set(3, 7)
  older = send(edit array, desk)
  array.set(3, 8)
  array.acknowledge(send(edit array, desk).ticket)
  for position in 0..32 { expect array.status(desk, position) == :clean }
  expect not array.is_up_to_date(desk)
  array.report_failure(older.ticket)
  expect summary(array.plan(desk)) == "3:[8] costs 5, leaves 0"
}

test "a plan bridges a change that a reading took" {
  var (array, desk, _) = desk_and_screen()
  array.record_reading(desk, 4, [2])
  array.set(3, 7)
  array.set(5, 9)
  expect deliver(edit array, desk) == "3:[7, 2, 9] costs 7, leaves 0"
  expect array.is_up_to_date(desk)
}

test "an empty array takes every call that has no values, at 0 alone" {
  var array = DirtyArray<Int>.new([])
  mirror = array.add_mirror(wire)
  array.mark_all_dirty(mirror)
  array.write(0, [])
  array.write_from(mirror, 0, [])
  array.record_reading(mirror, 0, [])
  expect array.price(mirror) == 0
  expect summary(array.plan(mirror, budget: 0)) == "costs 0, leaves 0"
  expect array.is_up_to_date(mirror)
  expect array.record_reading(mirror, 0, [1]) fails :out_of_range
  expect array.record_reading(mirror, 1, []) fails :out_of_range
}
