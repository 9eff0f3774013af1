// This file is only here for its proof, and the package's users can't import it.
import ./dirtyarray { Costs, DirtyArray, MirrorId, Plan, Ticket, Transfer }
import ./line

// Every call that can change an array, with any mirror's id and any ticket. A new call goes here
// and in `make_call`, and the arguments about a device and about waiting then have to hold for it
// too.
pub type Call =
  | add_mirror(costs: Costs, is_up_to_date: Bool)
  | remove_mirror(MirrorId)
  | mark_all_dirty(MirrorId)
  | set(position: Int, value: Int)
  | write(start: Int, values: List<Int>)
  | write_from(MirrorId, start: Int, values: List<Int>)
  | record_reading(MirrorId, start: Int, values: List<Int>)
  | plan(MirrorId, budget: i128?)
  | acknowledge(Ticket)
  | report_failure(Ticket)

fn make_call(edit array: DirtyArray<Int>, call: Call) {
  match call {
    :add_mirror(costs, is_up_to_date) => _ = array.add_mirror(costs, is_up_to_date)
    :remove_mirror(mirror) => array.remove_mirror(mirror)
    :mark_all_dirty(mirror) => array.mark_all_dirty(mirror)
    :set(position, value) => array.set(position, value)
    :write(start, values) => array.write(start, values)
    :write_from(mirror, start, values) => array.write_from(mirror, start, values)
    :record_reading(mirror, start, values) => array.record_reading(mirror, start, values)
    :plan(mirror, budget) => _ = array.plan(mirror, budget)
    :acknowledge(ticket) => array.acknowledge(ticket)
    :report_failure(ticket) => array.report_failure(ticket)
  }
}

// Everything that can happen while an array has a mirror. A `which` picks any transfer that was
// ever planned for the mirror, so they arrive in any order. Each is reported on at any time after
// that, and maybe twice. One that's lost is garbled with the value that was there.
pub type Step =
  | call(Call)
  | deliver(which: Int)
  | garble(which: Int, garbage: Int)
  | report(which: Int)
  | restart(garbage: Int)

// A device, of which we watch one position. It keeps every transfer that was planned for it.
pub data Device {
  mirror: MirrorId,
  costs: Costs,
  position: Size,
  held: Int,
  planned: List<Transfer<Int>> = [],
  arrived: Map<Ticket, Arrival> = Map(),
}

// The overtakers are the newer transfers that got to the position first. A transfer that doesn't
// have the position has none.
pub data Arrival { is_intact: Bool, has_position: Bool, overtakers: List<Ticket> }

// Adds a mirror and takes the steps. Whatever they are, the device then has the array's value at
// the position if that's clean, and what has arrived has been reported on. The position can be any,
// so this holds for all of them. The mirror also still has these costs, so they're the ones that
// its plans are cheapest for.
pub fn mirror_through(
  edit array: DirtyArray<Int>,
  costs: Costs,
  position: Size,
  held: Int,
  is_up_to_date: Bool,
  steps: [Step],
) -> Device {
  require position < array.items.size
  require not is_up_to_date or held == array.items[position]
  claim never fails
  claim result.position == position and array.costs_of(result.mirror) == costs
  claim if array.is_clean(result.mirror, position)
      and (every ticket, _ in result.arrived { not array.is_under_way(ticket) }) {
    result.held == array.items[position]
  }

  // That's what `is_up_to_date` says.
  claim if array.is_idle(result.mirror) and not array.is_dirty(result.mirror, position) {
    result.held == array.items[position]
  }

  var device = Device { mirror: array.add_mirror(costs, is_up_to_date), costs, position, held }
  for step in steps {
    // Each kind of step keeps this, as the functions below prove one by one.
    invariant device.position == position and device.costs == costs and is_tracked(array, device)

    take_step(edit array, edit device, step) catch _ {}  // A call that's refused is skipped.
  }

  device
}

spec fn is_tracked(array: DirtyArray<Int>, device: Device) -> Bool {
  array.costs_of(device.mirror) == device.costs
    and device.position < array.items.size
    and (every transfer in device.planned {
      array.accounts_for(device.mirror, transfer)
        and (array.is_under_way(transfer.ticket) or device.arrived.has(transfer.ticket))
    })
    and (every ticket, arrival in device.arrived {
      ticket.mirror == device.mirror
        and array.has_used_number(ticket)
        and if array.is_in_range(ticket, device.position) { arrival.has_position }
    })
    and (device.held == array.items[device.position] or will_be_mended(array, device))
}

// The position is dirty, or its value is on the way, or a report that's still to come will dirty
// it.
spec fn will_be_mended(array: DirtyArray<Int>, device: Device) -> Bool {
  carrier = array.carrier_of(device.mirror, device.position) else return false
  array.is_dirty(device.mirror, device.position)
    or (array.is_under_way(carrier) and not device.arrived.has(carrier))
    or any ticket, arrival in device.arrived {
      array.is_in_range(ticket, device.position)
        and if ticket.number < carrier.number {
          not array.is_under_way(carrier) or arrival.overtakers.has(carrier)
        } else {
          not arrival.is_intact
        }
    }
}

spec fn Device.is_same_as(self, before: Device) -> Bool {
  @mirror == before.mirror and @costs == before.costs and @position == before.position
}

fn take_step(edit array: DirtyArray<Int>, edit device: Device, step: Step) {
  proved require is_tracked(array, device)
  claim is_tracked(array, device) and device.is_same_as(old device)

  match step {
    :call(call) => follow_call(edit array, edit device, call)
    :deliver(which) => arrive(array, edit device, which, none)
    :garble(which, garbage) => arrive(array, edit device, which, garbage)
    :report(which) => report(edit array, device, which)
    :restart(garbage) => restart(edit array, edit device, garbage)
  }
}

// Makes the call, along with whatever it means for the device.
fn follow_call(edit array: DirtyArray<Int>, edit device: Device, call: Call) {
  proved require is_tracked(array, device)
  claim is_tracked(array, device) and device.is_same_as(old device) by { cases call }

  own = device.mirror
  match call {
    :write_from(mirror, start, values) if mirror == own =>
      change_itself(edit array, edit device, start, values)
    :record_reading(mirror, start, values) if mirror == own =>
      be_read(edit array, edit device, start, values)
    :plan(mirror, budget) if mirror == own => plan(edit array, edit device, budget)

    // Its transfers are only reported on truthfully, by the step `:report`, and its mirror stays.
    :acknowledge(ticket) | :report_failure(ticket) if ticket.mirror == own => {}
    :remove_mirror(mirror) if mirror == own => {}
    else => make_call(edit array, call)
  }
}

// The device can do this at any time, even with transfers on their way to it or not reported on.
fn change_itself(edit array: DirtyArray<Int>, edit device: Device, start: Int, values: [Int]) {
  proved require is_tracked(array, device)
  claim is_tracked(array, device) and device.is_same_as(old device)

  array.write_from(device.mirror, start, values)
  if values.get(device.position - start) is some(value) { device.held = value }
}

// The device can be read at any time. If it gives a new value, it has just changed by itself. That
// isn't covered while the position is under way, since the array may then never hear of it.
fn be_read(edit array: DirtyArray<Int>, edit device: Device, start: Int, values: [Int]) {
  spec before = old array

  proved require is_tracked(array, device)
  claim is_tracked(array, device) and device.is_same_as(old device)

  // If it hasn't changed, and all that has reached it has been reported on, nothing changes.
  claim if values.get(device.position - start) == old device.held
      and (every ticket, _ in device.arrived { not before.is_under_way(ticket) }) {
    array.is_unchanged_at(device.position, before)
  }

  is_under_way = array.status(device.mirror, device.position) == :under_way
  array.record_reading(device.mirror, start, values)
  if not is_under_way and values.get(device.position - start) is some(value) { device.held = value }
}

fn plan(edit array: DirtyArray<Int>, edit device: Device, budget: i128?) {
  proved require is_tracked(array, device)
  claim is_tracked(array, device) and device.is_same_as(old device)

  transfers = array.plan(device.mirror, budget).transfers
  prove if will_be_mended(old array, device) { will_be_mended(array, device) }
  device.planned.extend(transfers)
}

fn arrive(array: DirtyArray<Int>, edit device: Device, which: Int, garbage: Int?) {
  proved require is_tracked(array, device)
  claim is_tracked(array, device) and device.is_same_as(old device)

  transfer = device.planned.get(which) else return
  if device.arrived.has(transfer.ticket) { return }
  var arrival = Arrival { is_intact: garbage is none, has_position: false, overtakers: [] }
  if transfer.values.get(device.position - transfer.start) is some(value) {
    device.held = garbage else value
    arrival.has_position = true
    arrival.overtakers = device.arrived.keys().filter(
      ticket => ticket.number > transfer.ticket.number and device.arrived[ticket].has_position
    )
  }

  device.arrived[transfer.ticket] = arrival
}

fn report(edit array: DirtyArray<Int>, device: Device, which: Int) {
  proved require is_tracked(array, device)
  claim is_tracked(array, device)

  transfer = device.planned.get(which) else return
  ticket = transfer.ticket
  arrival = device.arrived.get(ticket) else return

  // This is the only order that a caller has to keep.
  unreported = array.tickets_under_way(device.mirror)
  if arrival.overtakers.any(overtaker => unreported.has(overtaker)) { return }

  if arrival.is_intact { array.acknowledge(ticket) } else { array.report_failure(ticket) }
}

fn restart(edit array: DirtyArray<Int>, edit device: Device, garbage: Int) {
  proved require is_tracked(array, device)
  claim is_tracked(array, device) and device.is_same_as(old device)

  device.held = garbage
  array.mark_all_dirty(device.mirror)
}

// Whatever has happened before, a mirror catches up once the transfers under way have ended, in
// either way, and one more plan has arrived. None of these calls is refused.
pub fn catch_up(edit array: DirtyArray<Int>, mirror: MirrorId, lost: [Ticket]) -> Bool {
  proved require array.has_mirror(mirror)
  claim succeeds and result

  end_transfers(edit array, mirror, lost)
  deliver_plan(edit array, mirror)
  array.is_up_to_date(mirror)
}

fn end_transfers(edit array: DirtyArray<Int>, mirror: MirrorId, lost: [Ticket]) {
  proved require array.has_mirror(mirror)
  claim succeeds and array.has_mirror(mirror) and array.is_idle(mirror)

  tickets = array.tickets_under_way(mirror)
  for done, ticket in tickets {
    invariant array.has_mirror(mirror) and awaits_only(array, mirror, tickets, done)

    if lost.has(ticket) { array.report_failure(ticket) } else { array.acknowledge(ticket) }
  }
}

fn deliver_plan(edit array: DirtyArray<Int>, mirror: MirrorId) {
  proved require array.has_mirror(mirror) and array.is_idle(mirror)
  claim succeeds and array.has_mirror(mirror) and array.is_idle(mirror)
  claim every position in 0..array.items.size { not array.is_dirty(mirror, position) }

  tickets = array.plan(mirror).transfers.map(transfer => transfer.ticket)
  for done, ticket in tickets {
    invariant array.has_mirror(mirror) and awaits_only(array, mirror, tickets, done)
    invariant every k in done..tickets.size { array.is_current(tickets[k]) }

    // No transfer is outdated, so acknowledging one dirties nothing.
    invariant every position in 0..array.items.size { not array.is_dirty(mirror, position) }

    array.acknowledge(ticket)
  }
}

// The mirror's transfers that are under way are those from tickets[done] on, each listed once.
spec fn awaits_only(
  array: DirtyArray<Int>,
  mirror: MirrorId,
  tickets: [Ticket],
  done: Size,
) -> Bool {
  (every k in done..tickets.size {
    tickets[k].mirror == mirror
      and array.is_under_way(tickets[k])
      and every earlier in 0..k { tickets[earlier] != tickets[k] }
  })
    and every ticket: Ticket {
      if ticket.mirror == mirror and array.is_under_way(ticket) {
        any k in done..tickets.size { tickets[k] == ticket }
      }
    }
}

// In any state, a mirror's price is the cost of the ordinary plan that's made next. `price` only
// reads the array, so it can't have changed that plan.
pub fn price_then_plan(edit array: DirtyArray<Int>, mirror: MirrorId) -> Bool {
  proved require array.has_mirror(mirror)
  claim succeeds and result

  price = array.price(mirror)
  array.plan(mirror).cost == price
}

// In any state, a budget that meets the price buys all that's dirty, at that price.
pub fn price_then_plan_within(edit array: DirtyArray<Int>, mirror: MirrorId, budget: i128) -> Bool {
  proved require array.has_mirror(mirror)
  claim succeeds and result

  price = array.price(mirror)
  if budget < price { return true }
  plan = array.plan(mirror, budget)

  // The ranges that were priced cover any front of the line, so nothing can be left.
  prove plan.left == 0
  plan.left == 0 and plan.cost == price
}

// How many plans have passed a position over, and how many of them sent the one that we watch.
pub data Wait { plans: Size = 0, sendings: Size = 0, is_over: Bool = false }

// Makes the calls until a plan takes this dirty position. Whatever they are, the plans that pass it
// over send the watched position at most once, and that can be any. So they're fewer than the
// array's positions.
pub fn wait_through(
  edit array: DirtyArray<Int>,
  mirror: MirrorId,
  position: Size,
  watched: Size,
  calls: [Call],
) -> Wait {
  proved require position < array.items.size and array.is_dirty(mirror, position)
  claim never fails
  claim result.sendings <= 1 and result.plans < array.items.size
  claim result.is_over or array.is_dirty(mirror, position)

  var wait = Wait {}
  for call in calls {
    // A plan that passes the position over keeps this, and no other call affects it.
    invariant not wait.is_over and is_in_line(array, mirror, position, watched, wait)

    if call is :plan(planned, budget) and planned == mirror {
      wait = take_turn(edit array, mirror, position, watched, wait, budget) catch _ { continue }
      if wait.is_over { break }
    } else {
      call_meanwhile(edit array, mirror, position, call) catch _ {}
    }
  }

  wait
}

// Each plan brings the resume point closer to the position, and what it sent is behind in line.
spec fn is_in_line(
  array: DirtyArray<Int>,
  mirror: MirrorId,
  position: Int,
  watched: Int,
  wait: Wait,
) -> Bool {
  start = array.resume_point(mirror)
  distance = if start <= position { position - start } else { array.items.size - start + position }
  position < array.items.size
    and array.is_dirty(mirror, position)
    and 0 <= start < array.items.size
    and wait.plans + distance < array.items.size
    and (wait.sendings == 0 or (wait.sendings == 1 and line.is_ahead(position, watched, start)))
}

fn take_turn(
  edit array: DirtyArray<Int>,
  mirror: MirrorId,
  position: Size,
  watched: Size,
  wait: Wait,
  budget: i128?,
) -> Wait {
  proved require not wait.is_over and is_in_line(array, mirror, position, watched, wait)
  claim array.items.size == old array.items.size
  claim if fails { identical(array, old array) }
  claim if succeeds {
    if result.is_over {
      result.plans == wait.plans and result.sendings == wait.sendings
    } else {
      is_in_line(array, mirror, position, watched, result)
    }
  }

  plan = array.plan(mirror, budget)
  if sends(plan, position) { return Wait { ..wait, is_over: true } }
  prove array.is_dirty(mirror, position) and plan.left > 0 and plan.transfers.size > 0
  prove line.is_ahead(
    plan.transfers[0].start,
    array.resume_point(mirror),
    (old array).resume_point(mirror),
  )

  Wait { plans: wait.plans + 1, sendings: wait.sendings + Int(sends(plan, watched)) }
}

fn sends(plan: Plan<Int>, position: Size) -> Bool {
  plan.transfers.any(transfer => 0 <= position - transfer.start < transfer.values.size)
}

// Makes any call, other than one that plans for this mirror, removes it or writes this position
// from it.
fn call_meanwhile(edit array: DirtyArray<Int>, mirror: MirrorId, position: Size, call: Call) {
  proved require position < array.items.size and array.is_dirty(mirror, position)
  claim array.items.size == old array.items.size and array.is_dirty(mirror, position)
  claim array.resume_point(mirror) == (old array).resume_point(mirror)

  match call {
    :plan(own, _) | :remove_mirror(own) if own == mirror => {}
    :write_from(own, start, values)
      if own == mirror and 0 <= position - i128(start) < values.size => {}
    else => make_call(edit array, call)
  }
}
