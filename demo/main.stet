// A departure board that's mirrored to two signs. The one in the hall is on a wire, and is updated
// after every change. The one on the platform is on a slow radio link, where each packet is dear.
import dirtyarray { Costs, DirtyArray, MirrorId, Transfer }

type Sign { name: Text, mirror: MirrorId, cells: List<u8> }

fn Sign.connect(edit board: DirtyArray<u8>, name: Str, costs: Costs) -> Sign {
  Sign { name, mirror: board.add_mirror(costs), cells: List.filled(board.items.size, u8('?')) }
}

fn Sign.send(self, edit board: DirtyArray<u8>) -> List<Transfer<u8>> {
  plan = board.plan(@mirror)
  parts = plan.transfers.map(transfer => "{transfer.start}:'{transfer.values.utf8_lossy()}'")
  Console.print("  {@name} is sent {parts.join(" ")} at a cost of {plan.cost}")
  plan.transfers
}

fn Sign.receive(edit self, edit board: DirtyArray<u8>, transfers: [Transfer<u8>]) {
  for transfer in transfers {
    for offset, value in transfer.values { @cells[transfer.start + offset] = value }
    board.acknowledge(transfer.ticket)
  }

  state = if board.is_up_to_date(@mirror) { "up to date" } else { "behind" }
  Console.print("  {@name} shows [{@cells.utf8_lossy()}] and is {state}")
}

// A sign is read first, in case someone has changed it by hand. What it's still owed is kept.
fn Sign.update(edit self, edit board: DirtyArray<u8>) {
  board.record_reading(@mirror, 0, @cells)
  transfers = @send(edit board)
  @receive(edit board, transfers)
}

fn main() {
  var board = DirtyArray.new(copy "09:15 Leeds   Gate 4".bytes)
  wire = Costs { per_transfer: 2, per_item: 1, max_length: 32 }
  radio = Costs { per_transfer: 20, per_item: 1, max_length: 16 }
  var hall = Sign.connect(edit board, "hall", wire)
  var platform = Sign.connect(edit board, "platform", radio)

  Console.print("New signs get everything.")
  hall.update(edit board)
  platform.update(edit board)

  Console.print("The time and the gate change. Only the radio gains by bridging the gap.")
  board.write(0, "09:18 Leeds   Gate 7")
  hall.update(edit board)
  on_the_air = platform.send(edit board)

  Console.print("The gate changes again before that packet arrives.")
  board.set(19, '9')
  hall.update(edit board)
  platform.receive(edit board, on_the_air)

  Console.print("The next packet is lost, so it's planned again.")
  for transfer in platform.send(edit board) { board.report_failure(transfer.ticket) }
  platform.update(edit board)
}
