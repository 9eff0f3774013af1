// Mirrors a 4K frame, with patterns whose cheapest plans can be worked out by hand.
import dirtyarray { Costs, DirtyArray, MirrorId }

const size = 3840 * 2160

// Carries out a plan, and returns true if it had this price and cost, and left the device right.
fn catches_up(edit frame: DirtyArray<u8>, mirror: MirrorId, edit device: [u8], cost: Int) -> Bool {
  if frame.price(mirror) != cost { return false }
  plan = frame.plan(mirror)
  for transfer in reverse plan.transfers {
    for offset, value in transfer.values { device[transfer.start + offset] = value }
    frame.acknowledge(transfer.ticket)
  }

  plan.cost == cost and frame.is_up_to_date(mirror) and device == frame.items
}

// Sends the whole frame a budget at a time. Each plan has to spend it all, on equal transfers.
fn send_in_parts(budget: Int, transfers: Int, length: Int) {
  var frame = DirtyArray.new(List.filled(size, u8(1))), device = List.filled(size, u8(0))
  mirror = frame.add_mirror(Costs { per_transfer: 40, per_item: 4, max_length: 1024 })
  started = Clock.monotonic()
  var left = size
  while not frame.is_up_to_date(mirror) {
    plan = frame.plan(mirror, budget)
    left -= transfers * length
    if plan.cost != budget or plan.transfers.size != transfers or plan.left != left {
      panic("each plan is a full one")
    }

    for transfer in plan.transfers {
      if transfer.values.size != length { panic("each transfer is a full one") }
      for offset, value in transfer.values { device[transfer.start + offset] = value }
      frame.acknowledge(transfer.ticket)
    }

    if Clock.monotonic() - started > 10s { panic("small plans don't pay for all that's dirty") }
  }

  if left != 0 or device != frame.items { panic("the device has the whole frame") }
}

// Adopts the whole frame from one device by `write_from`, all at once or in small parts.
fn adopt(length: Int) {
  var frame = DirtyArray.new(List.filled(size, u8(0))), device = List.filled(size, u8(0))
  costs = Costs { per_transfer: 6, per_item: 1, max_length: 1024 }
  source = frame.add_mirror(costs)
  other = frame.add_mirror(costs, is_up_to_date: true)
  part = List.filled(length, u8(1))
  started = Clock.monotonic()
  for start in 0..size by length {
    frame.write_from(source, start, part)
    if Clock.monotonic() - started > 10s { panic("small writes don't pay for the whole frame") }
  }

  if not frame.is_up_to_date(source) { panic("nothing goes back to the device that it came from") }
  if not catches_up(edit frame, other, edit device, size / 1024 * 6 + size) or device.has(0) {
    panic("the other device gets the whole frame")
  }
}

// Polls a whole device, all at once or in small parts. Of each 16 positions, the first is under way
// in a transfer of its own, the second is dirty, and the device has changed the rest.
fn poll(length: Int) {
  var frame = DirtyArray.new(List.filled(size, u8(0))), device = List.filled(size, u8(0))
  costs = Costs { per_transfer: 6, per_item: 1, max_length: 1024 }
  source = frame.add_mirror(costs, is_up_to_date: true)
  other = frame.add_mirror(costs, is_up_to_date: true)
  for position in 0..size by 16 { frame.set(position, 1) }
  plan = frame.plan(source)
  for position in 1..size by 16 { frame.set(position, 2) }
  part = List.filled(length, u8(3))
  started = Clock.monotonic()
  for start in 0..size by length {
    frame.record_reading(source, start, part)
    if Clock.monotonic() - started > 10s { panic("a reading only pays for its own values") }
  }

  if frame.items != List.filled_by(size, position => u8(min(position % 16 + 1, 3))) {
    panic("just the clean positions are taken")
  }

  for transfer in plan.transfers { frame.acknowledge(transfer.ticket) }
  if frame.price(source) != size / 16 * (6 + 1) { panic("just what was dirty is still owed") }
  if not catches_up(edit frame, other, edit device, size / 1024 * 6 + size) {
    panic("the other device gets the whole frame")
  }
}

fn main() {
  adopt(length: size)
  adopt(length: 16)
  poll(length: size)
  poll(length: 16)

  // That's 2,025 plans, whose costs add up to 33,501,600.
  send_in_parts(budget: 16_544, transfers: 4, length: 1024)

  // Half a million plans would take too long if each of them even scanned the frame's bits.
  send_in_parts(budget: 104, transfers: 1, length: 16)

  var frame = DirtyArray.new(List.filled(size, u8(1))), device = List.filled(size, u8(0))
  mirror = frame.add_mirror(Costs { per_transfer: 6, per_item: 1, max_length: 1024 })
  if not catches_up(edit frame, mirror, edit device, size / 1024 * 6 + size) {
    panic("the whole frame goes in full transfers")
  }

  for position in 0..size by 2 { frame.set(position, 2) }
  if not catches_up(edit frame, mirror, edit device, size / 1024 * (6 + 1023)) {
    panic("gaps of one are bridged as far as a transfer reaches")
  }

  for position in 0..size by 8 { frame.set(position, 3) }
  if not catches_up(edit frame, mirror, edit device, size / 8 * (6 + 1)) {
    panic("gaps of seven aren't bridged, which makes a million transfers")
  }
}
