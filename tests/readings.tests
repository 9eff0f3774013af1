// Devices that are polled, or that echo what they're sent, as a user would read them.
import dirtyarray { DirtyArray, MirrorId, Transfer }
import ./helpers { desk_and_screen, send, summary, wire, zeros }

fn zeros_with(changes: [(Int, Int)]) -> List<Int> {
  var items = zeros
  for (position, value) in changes { items[position] = value }
  items
}

test "reading a blank device doesn't wipe the array" {
  nines = List.filled(32, 9)
  var (array, desk, screen) = desk_and_screen(nines)
  if each(true, false) { array.mark_all_dirty(desk) } else { desk = array.add_mirror(wire) }
  array.record_reading(desk, 0, zeros)
  expect array.items == nines and array.is_up_to_date(screen)
  expect summary(array.plan(desk)) == "0:{nines[..16]} 16:{nines[16..]} costs 40, leaves 0"
}

test "writes whose transfers failed are sent again, whatever the device holds" {
  var (array, desk, _) = desk_and_screen()
  array.set(3, 7)
  array.set(30, 9)
  for transfer in array.plan(desk).transfers { array.report_failure(transfer.ticket) }
  array.record_reading(desk, 0, zeros_with([(3, 99)]))
  expect array.items == zeros_with([(3, 7), (30, 9)])
  expect summary(array.plan(desk)) == "3:[7] 30:[9] costs 10, leaves 0"
}

test "a reading skips what's under way and what a budget left, and takes the rest" {
  var (array, desk, screen) = desk_and_screen()
  array.set(3, 7)
  array.set(30, 9)
  expect summary(array.plan(desk, budget: 5)) == "3:[7] costs 5, leaves 1"
  array.record_reading(desk, 0, zeros_with([(10, 5)]))
  expect array.status(desk, 3) == :under_way
  expect array.status(desk, 10) == :clean
  expect array.status(desk, 30) == :dirty
  expect summary(array.plan(screen)) == "3:[7] 10:[5] 30:[9] costs 15, leaves 0"
}

data Desk {
  mirror: MirrorId,
  faders: List<Int> = zeros,
  inbound: List<Transfer<Int>> = [],
  transfers_sent: Int = 0,
}

test "a second desk follows the first one's fader" {
  keeps_moving = each(true, false)
  var (array, first, second) = desk_and_screen()
  var desks = [Desk { mirror: first }, Desk { mirror: second }]
  for tick in 1..=100 {
    for edit desk in desks {
      for transfer in desk.inbound {
        for offset, value in transfer.values { desk.faders[transfer.start + offset] = value }
        array.acknowledge(transfer.ticket)
      }
    }

    if keeps_moving { desks[0].faders[3] = tick } else if tick == 1 { desks[0].faders[3] = 5 }
    for desk in desks { array.record_reading(desk.mirror, 0, desk.faders) }
    for edit desk in desks {
      desk.inbound = array.plan(desk.mirror).transfers
      desk.transfers_sent += desk.inbound.size
    }
  }

  expect desks[0].transfers_sent == 0
  expect desks[1].transfers_sent == if keeps_moving { 100 } else { 1 }
  expect array.items == zeros_with([(3, if keeps_moving { 100 } else { 5 })])
  expect desks[0].faders == array.items
  expect desks[1].faders == zeros_with([(3, if keeps_moving { 99 } else { 5 })])
}

test "the echoes of two quick writes cause no more transfers" {
  is_echo_first = each(true, false)
  var (array, desk, _) = desk_and_screen()
  array.set(3, 7)
  older = send(edit array, desk)
  array.set(3, 8)
  newer = send(edit array, desk)
  for transfer in [older, newer] {
    if not is_echo_first { array.acknowledge(transfer.ticket) }
    array.record_reading(desk, transfer.start, transfer.values)
    expect array.items[3] == 8
    if is_echo_first { array.acknowledge(transfer.ticket) }
    expect array.plan(desk).transfers.is_empty()
  }

  expect array.items[3] == 8 and array.is_up_to_date(desk)
}

test "a NaN that's echoed is sent once" {
  var array = DirtyArray<F64>.new([0.0])
  desk = array.add_mirror(wire, is_up_to_date: true)
  array.set(0, 0.0 / 0.0)
  transfer = send(edit array, desk)
  array.record_reading(desk, transfer.start, transfer.values)
  array.acknowledge(transfer.ticket)
  expect array.is_up_to_date(desk) and array.plan(desk).transfers.is_empty()
}

test "a change in a bridged gap is taken, and sent back once the transfer is acknowledged" {
  var (array, desk, _) = desk_and_screen()
  array.set(3, 7)
  array.set(6, 9)
  transfer = send(edit array, desk)
  expect transfer.start == 3 and transfer.values == [7, 0, 0, 9]
  array.record_reading(desk, 3, [0, 2, 0, 0])
  expect array.items[3..7] == [7, 2, 0, 9]
  array.acknowledge(transfer.ticket)
  for position in 0..32 {
    expect array.status(desk, position) == if position == 4 { :dirty } else { :clean }
  }

  array.record_reading(desk, 4, [2])
  expect summary(array.plan(desk)) == "4:[2] costs 5, leaves 0"
}

test "a reading is refused for an unknown mirror first, and then if it doesn't fit" {
  var (array, desk, screen) = desk_and_screen()
  expect array.record_reading(desk, 31, [1, 2]) fails :out_of_range
  outside = each(-1, Int.min_value(), Int.max_value())
  expect array.record_reading(desk, outside, [1]) fails :out_of_range
  expect array.record_reading(desk, 33, []) fails :out_of_range
  array.record_reading(desk, 32, [])
  array.remove_mirror(desk)
  expect array.record_reading(desk, 40, [1]) fails :unknown_mirror
  expect array.record_reading(desk, 0, []) fails :unknown_mirror
  expect array.items == zeros and array.is_up_to_date(screen)
}

test "a NaN at a clean position counts as a change, and -0.0 for 0.0 doesn't" {
  var array = DirtyArray<F64>.new([0.0 / 0.0, 0.0])
  desk = array.add_mirror(wire, is_up_to_date: true)
  screen = array.add_mirror(wire, is_up_to_date: true)
  array.record_reading(desk, 0, [0.0 / 0.0, -0.0])
  expect array.is_up_to_date(desk) and array.items[1].bits() == 0
  expect array.status(screen, 0) == :dirty and array.status(screen, 1) == :clean
}

test "a device's change at a position that's under way is unseen until a later reading" {
  var (array, desk, _) = desk_and_screen()
  array.set(3, 7)
  transfer = send(edit array, desk)
  array.record_reading(desk, 3, [5])  // The 7 has landed, and the fader has moved since.
  array.acknowledge(transfer.ticket)
  expect array.items[3] == 7 and array.is_up_to_date(desk)
  array.record_reading(desk, 3, [5])
  expect array.items[3] == 5 and array.is_up_to_date(desk)
}

test "what an overtaken transfer left is taken for a change, unless it's reported on first" {
  is_report_first = each(true, false)
  var (array, desk, _) = desk_and_screen()
  array.set(3, 7)
  older = send(edit array, desk)
  array.set(3, 8)
  array.acknowledge(send(edit array, desk).ticket)
  if is_report_first { array.acknowledge(older.ticket) }
  array.record_reading(desk, 3, [7])
  if not is_report_first { array.acknowledge(older.ticket) }
  expect summary(array.plan(desk))
    == if is_report_first { "3:[8] costs 5, leaves 0" } else { "3:[7] costs 5, leaves 0" }
}

// There are few of each, so that writes often meet, and plans bridge the gaps between them.
type Fader = Int where 0 <= it < 6
type Level = low | high | nan

// In each tick, some positions are set and planned, and the oldest transfer may then arrive.
test "whatever is written, a device that echoes it ends up with that" (
  ticks: List<(List<(Fader, Level)>, Bool)>,
) {
  var written = List.filled(6, 0.0), cells = copy written, inbound = Deque<Transfer<F64>>()
  var array = DirtyArray.new(written)
  desk = array.add_mirror(wire, is_up_to_date: true)
  for (writes, does_arrive) in ticks {
    for (position, level) in writes {
      written[position] = [0.0, 1.0, 0.0 / 0.0][Int(level)]
      array.set(position, written[position])
    }

    for transfer in array.plan(desk).transfers { inbound.push_back(transfer) }
    if does_arrive and inbound.pop_front() is some(sent) { echo(edit array, edit cells, sent) }
    expect bits(array.items) == bits(written)
  }

  // A NaN in a bridged gap counts as a change, and is sent again. Each such transfer is two
  // positions shorter than the last, so three more plans see the end of them.
  for round in 0..=3 {
    while inbound.pop_front() is some(sent) { echo(edit array, edit cells, sent) }
    if round < 3 {
      for transfer in array.plan(desk).transfers { inbound.push_back(transfer) }
    }
  }

  expect array.is_up_to_date(desk)
  expect bits(array.items) == bits(written) and bits(cells) == bits(written)
}

// The transfer lands, and the device echoes it before it's acknowledged.
fn echo(edit array: DirtyArray<F64>, edit cells: [F64], transfer: Transfer<F64>) {
  for offset, value in transfer.values { cells[transfer.start + offset] = value }
  array.record_reading(transfer.ticket.mirror, transfer.start, transfer.values)
  array.acknowledge(transfer.ticket)
}

fn bits(values: [F64]) -> List<u64> { values.map(value => value.bits()) }
