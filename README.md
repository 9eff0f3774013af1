# dirtyarray
An array that remembers what each of several mirrors hasn't received, and plans the cheapest
contiguous transfers that bring one up to date. Use it for a frame buffer, an LED strip or a block of
registers that's copied to devices at different rates. It does no input or output: you send the
transfers, and tell it how each one ended.

Add it to a Stet program with `stet add PATH_TO_THIS_FOLDER local/dirtyarray`. Then write
`may use Random.below` under its entry in your package.stet. It draws one number for each mirror, so
that an array can refuse another's mirror ids and tickets.

```stet
import local/dirtyarray { Costs, DirtyArray }

// Your own code would talk to the device here, and return false if that failed.
fn send(start: Int, values: [u8]) -> Bool {
  Console.print("{start}: {values.map(byte => Int(byte))}")
  true
}

fn main() {
  var row = DirtyArray.new(List.filled(32, u8(0)))
  costs = Costs { per_transfer: 4, per_item: 1, max_length: 16 }
  display = row.add_mirror(costs, is_up_to_date: true)
  row.set(3, 7)
  row.write(5, [8, 9])
  row.set(20, 1)
  row.set(30, 0)  // This is the value that's there, so it dirties nothing.

  for transfer in row.plan(display).transfers {
    was_sent = send(transfer.start, transfer.values)
    if was_sent { row.acknowledge(transfer.ticket) } else { row.report_failure(transfer.ticket) }
  }
}
```
It prints `3: [7, 0, 8, 9]` and `20: [1]`, since only the first gap is worth bridging.
demo/main.stet is a longer example, with two mirrors, a write during a transfer and a lost packet.

| Call | What it does |
|-|-|
| `DirtyArray.new(items)` | Makes an array of a fixed size, of any type that has `==`. Read it as `array.items`. |
| `add_mirror(costs)` | Adds a mirror that needs everything, or nothing with `is_up_to_date: true`. |
| `set(position, value)`, `write(start, values)` | Stores the values that differ, and dirties their positions for every mirror. |
| `plan(mirror)` | Returns the cheapest `transfers` and their `cost`, and puts the dirty positions under way. Each transfer has a `start`, its own copy of the `values`, and a `ticket`. |
| `acknowledge(ticket)` | Says that a transfer arrived. |
| `report_failure(ticket)` | Says that it failed, so that its range is sent again. |
| `status(mirror, position)` | Returns `:clean`, `:dirty` or `:under_way`. |
| `is_up_to_date(mirror)` | Says whether nothing is dirty and nothing is under way. |
| `tickets_under_way(mirror)` | Lists the tickets that haven't been reported on, to fail them when a link drops. |
| `mark_all_dirty(mirror)` | Has everything sent again, as after a device restarts. |
| `remove_mirror(mirror)` | Forgets a mirror. |

A call that's refused fails with `:out_of_range`, `:unknown_mirror` or `:not_under_way`, and changes
nothing. Values are compared by `==`, so -0.0 doesn't replace 0.0, and writing a NaN always dirties.

## What you have to do
- **Report on every transfer.** Until you do, no plan repeats it. Report a failure only once the
  transfer can no longer arrive.
- **If you plan again while transfers are under way, report in the order of arrival.** They may
  overtake each other, and the array then resends what an older one overwrote. If you can't tell the
  order, wait for one plan to end before you make the next. One plan's transfers never overlap, so
  their order doesn't matter.
- **If you copy an array that has mirrors, let only one of the copies serve each device.** A copy has
  the same mirrors, so it accepts their ids and tickets. Any other array fails with `:unknown_mirror`.

## Time and memory
A write takes constant time for each mirror. A plan scans one bit for each position, and then takes
time in proportion to the items that it sends. A report takes time in proportion to its transfer.
Each mirror takes a little over 8 bytes for each position, and planning borrows about 16 more for
each dirty one. On a 4K frame (bench/main.stet), a plan took 0.5 ms for 1,000 scattered pixels, 14 ms
for 100,000, and 0.4 s for all 8 million.

## What's proved
- A plan's transfers carry the present value of every dirty position. They're in order, don't
  overlap, and keep within the array and the maximum length.
- A plan costs what it says, and no other ranges within that length cover the dirty positions for less.
- Writing an equal value changes nothing. Any other write is stored, and dirties just its own
  positions, for every mirror.
- An acknowledgment never cleans a dirty position, so a write made after planning stays dirty.
- After a failure, no position in the transfer's range is clean.
- Planning or reporting for one mirror leaves the items and every other mirror as they were.
- If you do what's listed above, a device holds the array's value at every clean position, and so at
  all of them when `is_up_to_date` is true. That holds after any sequence of calls, with transfers
  that arrive in any order or garble their range (proved.stet).

The planner's proof is the same for any type of item, and the rest are checked for arrays of Int.
They assume the claims of Stet's own libraries, and cover the calls that return.

## What's only tested
- That a tie in cost goes to the plan with the fewest items, so a gap that saves nothing isn't
  bridged. That's compared with a slow model, on every pattern of ten positions and on longer ones.
- That a device does catch up, and that nothing is resent over a link that's reliable and in order.
- `tickets_under_way`, and that a refused call other than a write changes nothing.
- That no call panics. The indexes and sums that aren't proved safe are checked at run time.
