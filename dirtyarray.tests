import ./tests/helpers { mirrored, summary, wire }

// Its transfers are so short that a small array needs several.
const narrow = Costs { per_transfer: 3, per_item: 1, max_length: 4 }

// Every call that takes this ticket, or its mirror, has to be refused.
fn expect_to_refuse(edit array: DirtyArray<Int>, ticket: Ticket) {
  expect array.acknowledge(ticket) fails :unknown_mirror
  expect array.report_failure(ticket) fails :unknown_mirror
  expect array.write_from(ticket.mirror, 0, [1]) fails :unknown_mirror
  expect array.record_reading(ticket.mirror, 0, [1]) fails :unknown_mirror
  expect array.price(ticket.mirror) fails :unknown_mirror
  expect array.plan(ticket.mirror) fails :unknown_mirror
  expect array.plan(ticket.mirror, budget: 99) fails :unknown_mirror
  expect array.status(ticket.mirror, 0) fails :unknown_mirror
  expect array.is_up_to_date(ticket.mirror) fails :unknown_mirror
  expect array.tickets_under_way(ticket.mirror) fails :unknown_mirror
  expect array.mark_all_dirty(ticket.mirror) fails :unknown_mirror
  expect array.remove_mirror(ticket.mirror) fails :unknown_mirror
}

test "a new mirror is sent everything" {
  var array = DirtyArray<Int>.new([1, 2, 3, 4, 5])
  mirror = array.add_mirror(narrow)
  plan = array.plan(mirror)
  expect summary(plan) == "0:[1, 2, 3, 4] 4:[5] costs 11, leaves 0"
  for transfer in plan.transfers {
    expect not array.is_up_to_date(mirror)
    array.acknowledge(transfer.ticket)
  }

  expect array.is_up_to_date(mirror)
}

test "an empty array is always up to date" {
  var array = DirtyArray<Int>.new([])
  mirror = array.add_mirror(narrow)
  expect array.is_up_to_date(mirror) and array.plan(mirror).transfers.is_empty()
}

test "writing an equal value dirties nothing" {
  var array = DirtyArray<Text>.new(["on", "off"])
  mirror = array.add_mirror(narrow, is_up_to_date: true)
  array.set(1, "off")
  expect array.is_up_to_date(mirror)
  array.set(1, "on")
  expect array.status(mirror, 1) == :dirty and array.items == ["on", "on"]
}

test "floats are compared by ==, and a NaN is sent only once for each write" {
  var array = DirtyArray<F64>.new([0.0])
  mirror = array.add_mirror(narrow, is_up_to_date: true)
  array.set(0, -0.0)
  expect array.is_up_to_date(mirror) and array.items[0].bits() == 0
  array.set(0, 0.0 / 0.0)
  array.acknowledge(array.plan(mirror).transfers[0].ticket)
  expect array.is_up_to_date(mirror)
}

test "a write made after a transfer was planned stays dirty" {
  var (array, mirror) = mirrored(4, narrow)
  array.set(1, 7)
  plan = array.plan(mirror)
  array.set(1, 8)
  expect summary(plan) == "1:[7] costs 4, leaves 0"
  array.acknowledge(plan.transfers[0].ticket)
  expect summary(array.plan(mirror)) == "1:[8] costs 4, leaves 0"
}

test "a failed transfer is planned again, with the latest values" {
  var (array, mirror) = mirrored(4, narrow)
  array.set(0, 7)
  array.set(2, 8)
  plan = array.plan(mirror)
  array.set(2, 9)
  array.report_failure(plan.transfers[0].ticket)
  expect summary(array.plan(mirror)) == "0:[7, 0, 9] costs 6, leaves 0"
}

test "a failed transfer is sent again, even where an older one hasn't been acknowledged yet" {
  var (array, mirror) = mirrored(7, narrow)
  array.set(3, 7)
  older = array.plan(mirror).transfers[0]
  array.write(2, [8, 7, 8])
  newer = array.plan(mirror).transfers[0]
  expect newer.start == 2 and newer.values == [8, 7, 8]

  // The older one arrives and the newer one garbles it, but the news of the failure comes first.
  array.report_failure(newer.ticket)
  array.acknowledge(older.ticket)
  array.write(0, [9, 9, 8, 7, 8, 9, 9])
  expect summary(array.plan(mirror)) == "0:[9, 9, 8, 7] 4:[8, 9, 9] costs 13, leaves 0"
}

test "each mirror has its own costs and its own pace" {
  var (array, near) = mirrored(8, narrow)
  far = array.add_mirror(Costs { ..narrow, per_transfer: 50, max_length: 8 }, is_up_to_date: true)
  array.set(0, 1)
  array.acknowledge(array.plan(near).transfers[0].ticket)
  array.set(6, 2)
  expect summary(array.plan(near)) == "6:[2] costs 4, leaves 0"
  expect summary(array.plan(far)) == "0:[1, 0, 0, 0, 0, 0, 2] costs 57, leaves 0"
}

test "a position outside the array is refused" {
  var (array, mirror) = mirrored(4, narrow)
  position = each(Int.min_value(), -1, 4, Int.max_value())
  expect array.set(position, 1) fails :out_of_range
  expect array.status(mirror, position) fails :out_of_range
  expect array.is_up_to_date(mirror)
}

test "a ticket that was used can't settle a later transfer" {
  var (array, mirror) = mirrored(4, narrow)
  array.set(0, 1)
  ticket = array.plan(mirror).transfers[0].ticket
  array.report_failure(ticket)
  _ = array.plan(mirror)
  expect array.acknowledge(ticket) fails :not_under_way
  expect array.report_failure(ticket) fails :not_under_way
  expect array.status(mirror, 0) == :under_way
}

test "writing a slice dirties only what differs" {
  var (array, mirror) = mirrored(8, narrow)
  array.write(1, [5, 0, 0, 0, 0, 0, 6])
  expect summary(array.plan(mirror)) == "1:[5] 7:[6] costs 8, leaves 0"
}

test "a slice that doesn't fit isn't written at all" {
  var (array, mirror) = mirrored(4, narrow)
  expect array.write(each(Int.min_value(), -1, 3, Int.max_value()), [1, 1]) fails :out_of_range
  array.write(4, [])
  expect array.items == [0, 0, 0, 0] and array.is_up_to_date(mirror)
}

test "a mirror that restarts is sent everything, whatever was under way" {
  var (array, mirror) = mirrored(3, narrow)
  array.set(1, 7)
  ticket = array.plan(mirror).transfers[0].ticket
  array.mark_all_dirty(mirror)
  array.acknowledge(ticket)
  expect summary(array.plan(mirror)) == "0:[0, 7, 0] costs 6, leaves 0"
}

test "the tickets under way are listed oldest first" {
  var (array, mirror) = mirrored(12, narrow)
  array.mark_all_dirty(mirror)
  tickets = array.plan(mirror).transfers.map(transfer => transfer.ticket)
  array.acknowledge(tickets[0])
  expect array.tickets_under_way(mirror) == tickets[1..]
}

test "a removed mirror isn't mistaken for a later one" {
  var (array, removed) = mirrored(4, narrow)
  array.set(0, 1)
  ticket = array.plan(removed).transfers[0].ticket
  array.remove_mirror(removed)
  later = array.add_mirror(narrow)
  _ = array.plan(later)
  expect_to_refuse(edit array, ticket)
  expect array.tickets_under_way(later).size == 1
}

test "a ticket or a mirror's id is refused by another array, however alike they are" {
  var (first, first_mirror) = mirrored(4, narrow)
  var (second, second_mirror) = mirrored(4, narrow)
  first.set(0, 1)
  second.set(0, 1)
  ticket = first.plan(first_mirror).transfers[0].ticket
  _ = second.plan(second_mirror)
  expect_to_refuse(edit second, ticket)
  expect second.status(second_mirror, 0) == :under_way and not second.is_up_to_date(second_mirror)
  first.acknowledge(ticket)
  expect first.is_up_to_date(first_mirror)
}

test "arrays that start from the same items don't share their mirrors" {
  first = DirtyArray<Int>.new([1, 2])
  var rows = List.filled_by(2, _ => DirtyArray.new(first.items))
  var tickets = List<Ticket>()
  for edit row in rows {
    mirror = row.add_mirror(narrow)
    tickets.push(row.plan(mirror).transfers[0].ticket)
  }

  expect_to_refuse(edit rows[0], tickets[1])
  expect_to_refuse(edit rows[1], tickets[0])
}

test "writing saved items back undoes a change on the mirror too" {
  var (array, mirror) = mirrored(4)
  saved = copy array.items
  array.set(1, 7)
  array.acknowledge(array.plan(mirror).transfers[0].ticket)
  array.write(0, saved)
  expect not array.is_up_to_date(mirror) and array.price(mirror) == 5
  plan = array.plan(mirror)
  expect summary(plan) == "1:[0] costs 5, leaves 0"
  array.acknowledge(plan.transfers[0].ticket)
  expect array.is_up_to_date(mirror)
}

data Screen { row: DirtyArray<Int> }

fn with_a_transfer_under_way() -> (DirtyArray<Int>, Ticket) {
  var (array, mirror) = mirrored(4)
  array.set(1, 7)
  ticket = array.plan(mirror).transfers[0].ticket
  (array, ticket)
}

test "an array keeps its mirrors and tickets when it's moved" {
  (row, ticket) = with_a_transfer_under_way()
  screen = Screen { row }
  var screens: List<Screen> = [screen]
  screens[0].row.acknowledge(ticket)
  expect screens[0].row.is_up_to_date(ticket.mirror)
}

test "a value that's changed back while it's under way is sent again" {
  var (array, mirror) = mirrored(4, narrow)
  array.set(1, 7)
  ticket = array.plan(mirror).transfers[0].ticket
  array.set(1, 0)
  array.acknowledge(ticket)
  expect summary(array.plan(mirror)) == "1:[0] costs 4, leaves 0"
}

test "a price is the cost of the next plan, and asking for it changes nothing" {
  var (array, mirror) = mirrored(32)
  expect array.price(mirror) == 0
  array.set(3, 7)
  array.write(5, [8, 9])
  array.set(20, 1)
  expect array.price(mirror) == 13 and array.price(mirror) == 13
  expect array.status(mirror, 3) == :dirty and array.tickets_under_way(mirror).is_empty()
  plan = array.plan(mirror)
  expect summary(plan) == "3:[7, 0, 8, 9] 20:[1] costs 13, leaves 0"
  expect array.price(mirror) == 0 and not array.is_up_to_date(mirror)

  // It follows failures and writes, and each mirror has its own.
  array.report_failure(plan.transfers[0].ticket)
  expect array.price(mirror) == 8
  array.set(8, 1)
  expect array.price(mirror) == 10
  far = array.add_mirror(Costs { ..wire, per_transfer: 20 })
  expect array.price(far) == 72 and array.price(mirror) == 10
}

test "only an array's own mirrors have a price" {
  var (array, mirror) = mirrored(4)
  second = DirtyArray.new(copy array.items)
  expect second.price(mirror) fails :unknown_mirror
  array.remove_mirror(mirror)
  expect array.price(mirror) fails :unknown_mirror
}

test "a price can be more than an Int holds" {
  var array = DirtyArray<Int>.new([1, 2])
  most = Int.max_value()
  mirror = array.add_mirror(Costs { per_transfer: most, per_item: most, max_length: 1 })
  expect array.price(mirror) == 36893488147419103228
  expect array.plan(mirror).cost == 36893488147419103228
}
