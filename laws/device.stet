// A device that's called up to date holds the array's values, whatever has happened.
part of proved

// Everything that can happen while an array has a mirror. A `which` picks any transfer that was
// ever planned for the mirror, so they arrive in any order. Each is reported on at any time after
// that, and maybe twice. One that's lost is garbled with the value that was there.
pub type Step =
  | call(Call)
  | deliver(which: Int)
  | garble(which: Int, garbage: Int)
  | report(which: Int)
  | restart(garbage: Int)

// A device, of which we watch one position. It keeps every transfer that was planned for it.
pub data Device {
  mirror: MirrorId,
  costs: Costs,
  position: Size,
  held: Int,
  planned: List<Transfer<Int>> = [],
  arrived: Map<Ticket, Arrival> = Map(),
}

// The overtakers are the newer transfers that got to the position first. A transfer that doesn't
// have the position has none.
pub data Arrival { is_intact: Bool, has_position: Bool, overtakers: List<Ticket> }

// Adds a mirror and takes the steps. Whatever they are, the device then has the array's value at
// the position if that's clean, and what has arrived has been reported on. The position can be any,
// so this holds for all of them. The mirror also still has these costs, so they're the ones that
// its plans are cheapest for.
pub fn mirror_through(
  edit array: DirtyArray<Int>,
  costs: Costs,
  position: Size,
  held: Int,
  is_up_to_date: Bool,
  steps: [Step],
) -> Device {
  require position < array.items.size
  require not is_up_to_date or held == array.items[position]
  claim never fails
  claim result.position == position and array.costs_of(result.mirror) == costs
  claim if array.is_clean(result.mirror, position)
      and (every ticket, _ in result.arrived { not array.is_under_way(ticket) }) {
    result.held == array.items[position]
  }

  // That's what `is_up_to_date` says.
  claim if array.is_idle(result.mirror) and not array.is_dirty(result.mirror, position) {
    result.held == array.items[position]
  }

  var device = Device { mirror: array.add_mirror(costs, is_up_to_date), costs, position, held }
  for step in steps {
    // Each kind of step keeps this, as the functions below prove one by one.
    invariant device.position == position and device.costs == costs and is_tracked(array, device)

    take_step(edit array, edit device, step) catch _ {}  // A call that's refused is skipped.
  }

  device
}

spec fn is_tracked(array: DirtyArray<Int>, device: Device) -> Bool {
  array.costs_of(device.mirror) == device.costs
    and device.position < array.items.size
    and (every transfer in device.planned {
      array.accounts_for(device.mirror, transfer)
        and (array.is_under_way(transfer.ticket) or device.arrived.has(transfer.ticket))
    })
    and (every ticket, arrival in device.arrived {
      ticket.mirror == device.mirror
        and array.has_used_number(ticket)
        and if array.is_in_range(ticket, device.position) { arrival.has_position }
    })
    and (device.held == array.items[device.position] or will_be_mended(array, device))
}

// The position is dirty, or its value is on the way, or a report that's still to come will dirty
// it.
spec fn will_be_mended(array: DirtyArray<Int>, device: Device) -> Bool {
  carrier = array.carrier_of(device.mirror, device.position) else return false
  array.is_dirty(device.mirror, device.position)
    or (array.is_under_way(carrier) and not device.arrived.has(carrier))
    or any ticket, arrival in device.arrived {
      array.is_in_range(ticket, device.position)
        and if ticket.number < carrier.number {
          not array.is_under_way(carrier) or arrival.overtakers.has(carrier)
        } else {
          not arrival.is_intact
        }
    }
}

spec fn Device.is_same_as(self, before: Device) -> Bool {
  @mirror == before.mirror and @costs == before.costs and @position == before.position
}

fn take_step(edit array: DirtyArray<Int>, edit device: Device, step: Step) {
  proved require is_tracked(array, device)
  claim is_tracked(array, device) and device.is_same_as(old device)

  match step {
    :call(call) => follow_call(edit array, edit device, call)
    :deliver(which) => arrive(array, edit device, which, none)
    :garble(which, garbage) => arrive(array, edit device, which, garbage)
    :report(which) => report(edit array, device, which)
    :restart(garbage) => restart(edit array, edit device, garbage)
  }
}

// Makes the call, along with whatever it means for the device.
fn follow_call(edit array: DirtyArray<Int>, edit device: Device, call: Call) {
  proved require is_tracked(array, device)
  claim is_tracked(array, device) and device.is_same_as(old device) by { cases call }

  own = device.mirror
  match call {
    :write_from(mirror, start, values) if mirror == own =>
      change_itself(edit array, edit device, start, values)
    :record_reading(mirror, start, values) if mirror == own =>
      be_read(edit array, edit device, start, values)
    :plan(mirror, budget) if mirror == own => plan(edit array, edit device, budget)

    // Its transfers are only reported on truthfully, by the step `:report`, and its mirror stays.
    :acknowledge(ticket) | :report_failure(ticket) if ticket.mirror == own => {}
    :remove_mirror(mirror) if mirror == own => {}
    else => make_call(edit array, call)
  }
}

// The device can do this at any time, even with transfers on their way to it or not reported on.
fn change_itself(edit array: DirtyArray<Int>, edit device: Device, start: Int, values: [Int]) {
  proved require is_tracked(array, device)
  claim is_tracked(array, device) and device.is_same_as(old device)

  array.write_from(device.mirror, start, values)
  if values.get(device.position - start) is some(value) { device.held = value }
}

// The device can be read at any time. If it gives a new value, it has just changed by itself. That
// isn't covered while the position is under way, since the array may then never hear of it.
fn be_read(edit array: DirtyArray<Int>, edit device: Device, start: Int, values: [Int]) {
  spec before = old array

  proved require is_tracked(array, device)
  claim is_tracked(array, device) and device.is_same_as(old device)

  // If it hasn't changed, and all that has reached it has been reported on, nothing changes.
  claim if values.get(device.position - start) == old device.held
      and (every ticket, _ in device.arrived { not before.is_under_way(ticket) }) {
    array.is_unchanged_at(device.position, before)
  }

  is_under_way = array.status(device.mirror, device.position) == :under_way
  array.record_reading(device.mirror, start, values)
  if not is_under_way and values.get(device.position - start) is some(value) { device.held = value }
}

fn plan(edit array: DirtyArray<Int>, edit device: Device, budget: i128?) {
  proved require is_tracked(array, device)
  claim is_tracked(array, device) and device.is_same_as(old device)

  transfers = array.plan(device.mirror, budget).transfers
  prove if will_be_mended(old array, device) { will_be_mended(array, device) }
  device.planned.extend(transfers)
}

fn arrive(array: DirtyArray<Int>, edit device: Device, which: Int, garbage: Int?) {
  proved require is_tracked(array, device)
  claim is_tracked(array, device) and device.is_same_as(old device)

  transfer = device.planned.get(which) else return
  if device.arrived.has(transfer.ticket) { return }
  var arrival = Arrival { is_intact: garbage is none, has_position: false, overtakers: [] }
  if transfer.values.get(device.position - transfer.start) is some(value) {
    device.held = garbage else value
    arrival.has_position = true
    arrival.overtakers = device.arrived.keys().filter(
      ticket => ticket.number > transfer.ticket.number and device.arrived[ticket].has_position
    )
  }

  device.arrived[transfer.ticket] = arrival
}

fn report(edit array: DirtyArray<Int>, device: Device, which: Int) {
  proved require is_tracked(array, device)
  claim is_tracked(array, device)

  transfer = device.planned.get(which) else return
  ticket = transfer.ticket
  arrival = device.arrived.get(ticket) else return

  // This is the only order that a caller has to keep.
  unreported = array.tickets_under_way(device.mirror)
  if arrival.overtakers.any(overtaker => unreported.has(overtaker)) { return }

  if arrival.is_intact { array.acknowledge(ticket) } else { array.report_failure(ticket) }
}

fn restart(edit array: DirtyArray<Int>, edit device: Device, garbage: Int) {
  proved require is_tracked(array, device)
  claim is_tracked(array, device) and device.is_same_as(old device)

  device.held = garbage
  array.mark_all_dirty(device.mirror)
}
