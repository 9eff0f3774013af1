// Drives the package as a user would, against pretend devices. Their transfers arrive in any order,
// and one that fails garbles its whole range.
import dirtyarray { Costs, DirtyArray, MirrorId, Plan, Status, Ticket, Transfer }

const size = 10
const garbage = -1

// There are few of each, so that steps often meet.
type Position = Int where 0 <= it < size
type Value = Int where 0 <= it <= 2
type Which = Int where 0 <= it <= 1
type Budget = Int where -1 <= it <= 30

type Step =
  | set(Position, Value)
  | write(Position, List<Value>)
  | change(Which, Position, List<Value>)
  | adopt(Which)
  | change_and_poll(Which, Position, List<Value>)
  | plan(Which)
  | plan_within(Which, Budget)
  | deliver(Which, u8)
  | garble(Which, u8)
  | restart(Which)

type Device {
  mirror: MirrorId,
  costs: Costs,
  cells: List<Int>,
  inbound: List<Transfer<Int>> = [],
  resume_point: Int = 0,
  // For each dirty position, what the plans that passed it over have sent.
  sent_meanwhile: List<Set<Int>> = List.filled(size, Set<Int>()),
}

type World { array: DirtyArray<Int>, expected: List<Int>, devices: List<Device> }

fn World.new() -> World {
  zeros = List.filled(size, 0)
  var array = DirtyArray.new(zeros)
  near = Costs { per_transfer: 2, per_item: 1, max_length: 3 }
  far = Costs { per_transfer: 9, per_item: 1, max_length: 7 }
  devices: List<Device> = [
    Device { mirror: array.add_mirror(near), costs: near, cells: List.filled(size, garbage) },
    Device { mirror: array.add_mirror(far, is_up_to_date: true), costs: far, cells: zeros },
  ]

  World { array, expected: zeros, devices }
}

fn World.statuses(self, which: Which) -> List<Status> {
  var statuses = List<Status>()
  for position in 0..size {
    statuses.push(@array.status(@devices[which].mirror, position))
  }

  statuses
}

fn World.store(edit self, start: Position, values: [Int]) {
  var wanted = [@statuses(0), @statuses(1)]
  if values is [value] { @array.set(start, value) } else { @array.write(start, values) }
  for offset, value in values {
    if @expected[start + offset] == value { continue }
    @expected[start + offset] = value
    for edit statuses in wanted { statuses[start + offset] = :dirty }
  }

  expect [@statuses(0), @statuses(1)] == wanted
}

// The device changes by itself, and its values are written as coming from it.
fn World.change(edit self, which: Which, start: Position, values: [Int]) {
  var wanted = [@statuses(0), @statuses(1)]
  edit device = @devices[which]
  @array.write_from(device.mirror, start, values)
  for offset, value in values {
    position = start + offset
    is_changed = @expected[position] != value
    if is_changed { wanted[1 - which][position] = :dirty }
    if is_changed or wanted[which][position] == :dirty { wanted[which][position] = :clean }
    @expected[position] = value
    device.cells[position] = value
    device.sent_meanwhile[position].clear()
  }

  expect [@statuses(0), @statuses(1)] == wanted
}

// The device changes by itself, and the whole of it is then passed as a reading.
fn World.change_and_poll(edit self, which: Which, start: Position, values: [Int]) {
  var wanted = [@statuses(0), @statuses(1)]
  edit device = @devices[which]
  for offset, value in values { device.cells[start + offset] = value }
  @array.record_reading(device.mirror, 0, device.cells)
  for position, value in device.cells {
    if wanted[which][position] is :dirty | :under_way { continue }
    if @expected[position] != value { wanted[1 - which][position] = :dirty }
    @expected[position] = value
  }

  expect [@statuses(0), @statuses(1)] == wanted
}

fn World.plan(edit self, which: Which) {
  before = @statuses(which)
  edit device = @devices[which]
  price = @array.price(device.mirror)
  plan = @array.plan(device.mirror)
  var owed = before.map(status => status == :dirty), reached = 0, cost = 0
  for transfer in plan.transfers {
    end = transfer.start + transfer.values.size
    expect reached <= transfer.start and transfer.values.size <= device.costs.max_length
    expect transfer.values == @expected[transfer.start..end]
    expect owed[transfer.start] and owed[end - 1]
    owed[transfer.start..end].fill(false)
    reached = end
    cost += device.costs.per_transfer + device.costs.per_item * transfer.values.size
    device.inbound.push(transfer)
  }

  expect not owed.has(true) and plan.cost == cost and price == cost and plan.left == 0
  device.note_what_is_left(plan, [])
  expect @statuses(which)
    == before.map(status => if status == :dirty { :under_way } else { status })
}

// Returns the ordinary plan of a second array, in which only these positions are dirty.
fn plan_for(positions: [Int], costs: Costs) -> Plan<Int> {
  var array = DirtyArray.new(List.filled(size, 0))
  mirror = array.add_mirror(costs, is_up_to_date: true)
  for position in positions { array.set(position, 1) }
  array.plan(mirror)
}

fn spans(plan: Plan<Int>) -> List<(Int, Int)> {
  plan.transfers.map(transfer => (Int(transfer.start), transfer.start + transfer.values.size))
}

fn World.plan_within(edit self, which: Which, budget: Budget) {
  var wanted = @statuses(which)
  edit device = @devices[which]
  line = List
    .filled_by(size, offset => (device.resume_point + offset) % size)
    .filter(position => wanted[position] == :dirty)
  var count = line.size
  while count > 0 and plan_for(line[..count], device.costs).cost > budget { count -= 1 }
  if budget < 0 or (count == 0 and not line.is_empty()) {
    expect @array.plan(device.mirror, budget) fails :budget_too_small
  } else {
    plan = @array.plan(device.mirror, budget)
    ordinary = plan_for(line[..count], device.costs)
    expect spans(plan) == spans(ordinary) and plan.cost == ordinary.cost
    expect plan.left == line.size - count
    for transfer in plan.transfers {
      expect transfer.values == @expected[transfer.start..transfer.start + transfer.values.size]
      device.inbound.push(transfer)
    }

    device.note_what_is_left(plan, line[count..])
    for position in line[..count] { wanted[position] = :under_way }
  }

  expect @statuses(which) == wanted
}

// The plans that pass a position over mustn't send anything twice between them.
fn Device.note_what_is_left(edit self, plan: Plan<Int>, left: [Int]) {
  @resume_point = left.first() else 0
  for position, edit sent in @sent_meanwhile {
    if left.has(position) {
      for (start, end) in spans(plan) {
        for other in start..end { expect sent.add(other) and other != position }
      }
    } else {
      sent.clear()
    }
  }
}

fn World.arrive(edit self, which: Which, pick: u8, is_intact: Bool) {
  before = @statuses(which)
  edit device = @devices[which]
  if device.inbound.is_empty() { return }
  transfer = device.inbound.remove(Int(pick) % device.inbound.size)
  for offset, value in transfer.values {
    device.cells[transfer.start + offset] = if is_intact { value } else { garbage }
  }

  if is_intact {
    @array.acknowledge(transfer.ticket)
  } else {
    @array.report_failure(transfer.ticket)
  }

  for position, status in @statuses(which) {
    is_inside = 0 <= position - transfer.start < transfer.values.size
    if before[position] == :dirty or not is_inside { expect status == before[position] }
  }
}

fn World.restart(edit self, which: Which) {
  @devices[which].cells.fill(garbage)
  @array.mark_all_dirty(@devices[which].mirror)
}

fn World.take_step(edit self, step: Step) {
  before = [@statuses(0), @statuses(1)]
  match step {
    :set(position, value) => @store(position, [value])
    :write(start, values) =>
      @store(start, values.first_items(size - start).map(value => Int(value)))
    :change(which, start, values) =>
      @change(which, start, values.first_items(size - start).map(value => Int(value)))
    :adopt(which) => @change(which, 0, @devices[which].cells)
    :change_and_poll(which, start, values) =>
      @change_and_poll(which, start, values.first_items(size - start).map(value => Int(value)))
    :plan(which) => @plan(which)
    :plan_within(which, budget) => @plan_within(which, budget)
    :deliver(which, pick) => @arrive(which, pick, true)
    :garble(which, pick) => @arrive(which, pick, false)
    :restart(which) => @restart(which)
  }

  if step is :plan(which)
      | :plan_within(which, _)
      | :deliver(which, _)
      | :garble(which, _)
      | :restart(which) {
    expect @statuses(1 - which) == before[1 - which]
  }

  expect @array.items == @expected
  for which, device in @devices {
    statuses = @statuses(which)
    for position, status in statuses {
      if status == :clean { expect device.cells[position] == @expected[position] }
    }

    is_settled = device.inbound.is_empty() and statuses.all(status => status == :clean)
    expect @array.is_up_to_date(device.mirror) == is_settled
    expect @array.tickets_under_way(device.mirror) == device.inbound.map(sent => sent.ticket)
  }
}

fn World.deliver_in_order(edit self, which: Which) {
  while not @devices[which].inbound.is_empty() { @take_step(:deliver(which, 0)) }
}

// One more plan has to be enough, as long as the transfers arrive intact and in order.
fn World.expect_to_catch_up(edit self) {
  for which in 0..2 {
    @deliver_in_order(which)
    @take_step(:plan(which))
    @deliver_in_order(which)
    expect @array.is_up_to_date(@devices[which].mirror) and @devices[which].cells == @expected
  }
}

test "whatever happens, a clean position is right and every device catches up" (steps: List<Step>) {
  var world = World.new()
  for step in steps { world.take_step(step) }
  world.expect_to_catch_up()
}

test "whatever happens, reading a device that hasn't changed does nothing" (steps: List<Step>) {
  var world = World.new()
  for step in steps {
    world.take_step(step)
    before = [world.statuses(0), world.statuses(1)]
    for device in world.devices { world.array.record_reading(device.mirror, 0, device.cells) }
    expect world.array.items == world.expected and [world.statuses(0), world.statuses(1)] == before
  }

  world.expect_to_catch_up()
}

test "a link that keeps its order needs nothing resent" (rounds: List<(List<Value>, Bool)>) {
  var world = World.new()
  for (frame, is_keeping_up) in rounds {
    world.take_step(:write(0, frame))
    world.take_step(:plan(1))
    if is_keeping_up { world.take_step(:deliver(1, 0)) }
  }

  world.deliver_in_order(1)
  expect world.array.is_up_to_date(world.devices[1].mirror)
}

test "plans with a budget take turns, however much is written and lost" (
  ticks: List<(List<Value>, Budget, Bool)>,
  which: Which,
) {
  var world = World.new()
  for (frame, budget, is_lost) in ticks {
    world.take_step(:write(0, frame))
    world.take_step(:plan_within(which, budget))
    world.take_step(if is_lost { :garble(which, 0) } else { :deliver(which, 0) })
  }

  world.expect_to_catch_up()
}

test "three overlapping transfers can end in any order and any way" {
  var world = World.new()
  for _ in 0..3 {
    world.take_step(:set(each(0, 2), each(0, 1)))
    world.take_step(:write(1, [world.expected[1] % 2 + 1]))
    world.take_step(:plan(1))
  }

  for left in reverse 1..=3 {
    pick = u8(each(0..left))
    world.take_step(if each(true, false) { :deliver(1, pick) } else { :garble(1, pick) })
  }

  world.expect_to_catch_up()
}

test "a device can change before, between or after two overlapping transfers" {
  var world = World.new()
  moment = each(0..=4)
  change: Step =
    each(:change(1, 1, [0]), :change(1, 0, [2, 1, 2]), :adopt(1), :change_and_poll(1, 0, [0, 2, 0]))
  for turn in 0..=4 {
    if turn == moment { world.take_step(change) }
    if turn < 2 {
      world.take_step(:write(0, [turn + 1, each(0, 1), turn + 1]))
      world.take_step(:plan(1))
    } else if turn < 4 {
      pick = u8(each(0..4 - turn))
      world.take_step(if each(true, false) { :deliver(1, pick) } else { :garble(1, pick) })
    }
  }

  world.expect_to_catch_up()
}

test "tickets can be the keys of a Map" {
  var array = DirtyArray<Int>.new([1, 2])
  mirror = array.add_mirror(Costs { per_transfer: 1, per_item: 1, max_length: 1 })
  starts: Map<Ticket, Size> =
    Map.of(array.plan(mirror).transfers, sent => (sent.ticket, sent.start))
  expect array.tickets_under_way(mirror).map(ticket => starts[ticket]) == [0, 1]
}
