// Times a 4K frame of 32-bit pixels with three mirrors, as more and more of it changes.
import dirtyarray { Costs, DirtyArray, MirrorId }
import random

const pixel_count = 3840 * 2160
const costs = Costs { per_transfer: 40, per_item: 4, max_length: 1024 }

// Brings a mirror up to date, and describes what that took.
fn catch_up(edit frame: DirtyArray<u32>, mirror: MirrorId) -> Text {
  started = Clock.monotonic()
  plan = frame.plan(mirror)
  planned = Clock.monotonic()
  for transfer in plan.transfers { frame.acknowledge(transfer.ticket) }
  acknowledged = Clock.monotonic()
  if not frame.is_up_to_date(mirror) { panic("every transfer was acknowledged") }
  "plan {planned - started}, acknowledge {acknowledged - planned}, {plan.transfers.size} transfers"
}

// Sends the whole frame a budget at a time, and describes what that took.
fn send_in_parts(edit frame: DirtyArray<u32>, mirror: MirrorId, budget: Int) -> Text {
  frame.mark_all_dirty(mirror)
  started = Clock.monotonic()
  var plans = 0
  while not frame.is_up_to_date(mirror) {
    for transfer in frame.plan(mirror, budget).transfers { frame.acknowledge(transfer.ticket) }
    plans += 1
  }

  "{plans} plans, {Clock.monotonic() - started}"
}

// Writes a new value for every pixel as coming from the mirror, and returns how long that took.
fn adopt(edit frame: DirtyArray<u32>, mirror: MirrorId, length: Int) -> Duration {
  part = List.filled(length, u32(length))
  started = Clock.monotonic()
  for start in 0..pixel_count by length { frame.write_from(mirror, start, part) }
  Clock.monotonic() - started
}

// Passes this value for every pixel as the mirror's reading, and returns how long that took.
fn poll(edit frame: DirtyArray<u32>, mirror: MirrorId, value: u32) -> Duration {
  pixels = List.filled(pixel_count, value)
  started = Clock.monotonic()
  frame.record_reading(mirror, 0, pixels)
  Clock.monotonic() - started
}

fn main() {
  var frame = DirtyArray.new(List.filled(pixel_count, u32(0))), rng = random.new(1)
  mirror = frame.add_mirror(costs)
  for _ in 0..2 { _ = frame.add_mirror(costs) }
  Console.print("every pixel: {catch_up(edit frame, mirror)}")

  for count in [0, 1000, 100_000, 1_000_000, 10_000_000] {
    started = Clock.monotonic()
    for _ in 0..count { frame.set(rng.below(pixel_count), u32(rng.below(1 << 32))) }
    writing = Clock.monotonic() - started
    Console.print("{count} scattered writes: set {writing}, {catch_up(edit frame, mirror)}")
  }

  for budget in [40_000_000, 16_544, 296, 44] {
    Console.print(
      "every pixel, on a budget of {budget}: {send_in_parts(edit frame, mirror, budget)}"
    )
  }

  for length in [pixel_count, 16, 1] {
    Console.print("every pixel, adopted {length} at a time: {adopt(edit frame, mirror, length)}")
  }

  Console.print("every pixel polled, and changed: {poll(edit frame, mirror, 7)}")
  Console.print("every pixel polled, and unchanged: {poll(edit frame, mirror, 7)}")
  frame.mark_all_dirty(mirror)
  Console.print("every pixel polled, and skipped: {poll(edit frame, mirror, 8)}")
}
