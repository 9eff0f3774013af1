// A user's program, which test/user.sh releases. A release only proves the package's claims that
// the program depends on, so this makes every call, rests claims of its own on them, and has items
// that aren't integers. Its claims name every term that the package offers.
must only panic explicitly
must terminate

import dirtyarray { Costs, DirtyArray, MirrorId, Plan, Ticket }

data Cell { label: Text, brightness: F64 }

fn connect(edit board: DirtyArray<Cell>, costs: Costs) -> MirrorId {
  claim board.costs_of(result) == costs and board.resume_point(result) == 0
  claim board.is_idle(result) and not board.is_clean(result, 0)

  board.add_mirror(costs)
}

fn send_all(edit board: DirtyArray<Cell>, mirror: MirrorId) -> List<Ticket> {
  claim every position in 0..board.items.size { not board.is_dirty(mirror, position) }

  board.plan(mirror).transfers.map(transfer => transfer.ticket)
}

fn send_some(edit board: DirtyArray<Cell>, mirror: MirrorId, budget: Int) -> Plan<Cell> {
  claim if succeeds { result.cost <= budget }

  board.plan(mirror, budget)
}

fn price_after_sending(edit board: DirtyArray<Cell>, mirror: MirrorId) -> i128 {
  claim if succeeds { result == 0 }

  _ = send_all(edit board, mirror)
  board.price(mirror)
}

fn settle(edit board: DirtyArray<Cell>, ticket: Ticket, has_arrived: Bool) {
  claim not board.is_under_way(ticket)
  claim every position in 0..board.items.size {
    if (old board).is_dirty(ticket.mirror, position) { board.is_dirty(ticket.mirror, position) }
  }

  if has_arrived { board.acknowledge(ticket) } else { board.report_failure(ticket) }
}

fn take_from(edit board: DirtyArray<Cell>, mirror: MirrorId, cell: Cell) {
  claim if succeeds { not board.is_dirty(mirror, 0) }

  board.write_from(mirror, 0, [cell])
}

fn poll(edit board: DirtyArray<Cell>, mirror: MirrorId, cell: Cell) {
  claim if (old board).is_dirty(mirror, 0) { board.is_dirty(mirror, 0) }

  board.record_reading(mirror, 0, [cell])
}

fn main() {
  var board = DirtyArray.new(List.filled(8, Cell { label: "", brightness: 0.0 }))
  sign = connect(edit board, Costs { per_transfer: 2, per_item: 1, max_length: 4 })
  board.set(0, Cell { label: "Leeds", brightness: 1.0 })
  board.write(6, [Cell { label: "York", brightness: 0.5 }])
  _ = price_after_sending(edit board, sign)
  for ticket in board.tickets_under_way(sign) { settle(edit board, ticket, false) }
  board.mark_all_dirty(sign)
  poll(edit board, sign, Cell { label: "", brightness: 0.0 })
  price = board.price(sign)
  part = send_some(edit board, sign, 5)
  for transfer in part.transfers { settle(edit board, transfer.ticket, true) }
  for ticket in send_all(edit board, sign) { settle(edit board, ticket, true) }
  take_from(edit board, sign, Cell { label: "Hull", brightness: 1.0 })
  Console.print("{price} {part.left} {board.status(sign, 6)} {board.is_up_to_date(sign)}")
  board.remove_mirror(sign)
}
