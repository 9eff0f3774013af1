# dirtyarray
An array that remembers what each of several mirrors hasn't received, and plans the cheapest
contiguous transfers that bring one up to date. Use it for a frame buffer, an LED strip or a block of
registers that's copied to devices at different rates. It does no input or output: you send the
transfers, and tell it how each one ended.

Add it to a Stet program with `stet add PATH_TO_THIS_FOLDER local/dirtyarray`. Then write
`may use Random.below` under its entry in your package.stet. It draws one number for each mirror, so
that an array can refuse another's mirror ids and tickets. Your first `stet prove` or release takes
about a minute longer, since it proves the planner again.

```stet
import local/dirtyarray { Costs, DirtyArray }

// Your own code would talk to the device here, and return false if that failed.
fn send(start: Int, values: [u8]) -> Bool {
  Console.print("{start}: {values.map(byte => Int(byte))}")
  true
}

fn main() {
  var row = DirtyArray.new(List.filled(32, u8(0)))
  costs = Costs { per_transfer: 4, per_item: 1, max_length: 16 }
  display = row.add_mirror(costs, is_up_to_date: true)
  row.set(3, 7)
  row.write(5, [8, 9])
  row.set(20, 1)
  row.set(30, 0)  // This is the value that's there, so it dirties nothing.

  for transfer in row.plan(display).transfers {
    was_sent = send(transfer.start, transfer.values)
    if was_sent { row.acknowledge(transfer.ticket) } else { row.report_failure(transfer.ticket) }
  }
}
```
It prints `3: [7, 0, 8, 9]` and `20: [1]`, since only the first gap is worth bridging.
demo/main.stet is a longer example, with two mirrors, a write during a transfer and a lost packet.

| Call | What it does |
|-|-|
| `DirtyArray.new(items)` | Makes an array of a fixed size, of any type that has `==`. Read it as `array.items`. |
| `add_mirror(costs)` | Adds a mirror that needs everything, or nothing with `is_up_to_date: true`. |
| `set(position, value)`, `write(start, values)` | Stores the values that differ, and dirties their positions for every mirror. |
| `record_reading(mirror, start, values)` | Takes values that this mirror's device was polled for, or has echoed. It skips each position that's dirty or under way for the mirror, and writes the rest from it. |
| `write_from(mirror, start, values)` | Writes a change that you know this mirror's device made, or adopts what it holds. It's an ordinary write for the other mirrors, and leaves none of the positions dirty for this one. |
| `plan(mirror)` | Returns the cheapest `transfers` and their `cost`, and puts the dirty positions under way. Each transfer has a `start`, its own copy of the `values`, and a `ticket`. |
| `plan(mirror, budget)` | The same, for as many dirty positions as the budget can pay for. The plan's `left` says how many stay dirty, which is 0 without a budget. |
| `price(mirror)` | Returns the `cost` that `plan(mirror)` would return now, which is 0 if nothing is dirty. It changes nothing. |
| `acknowledge(ticket)` | Says that a transfer arrived. |
| `report_failure(ticket)` | Says that it failed, so that its range is sent again. |
| `status(mirror, position)` | Returns `:clean`, `:dirty` or `:under_way`. |
| `is_up_to_date(mirror)` | Says whether nothing is dirty and nothing is under way. |
| `tickets_under_way(mirror)` | Lists the tickets that haven't been reported on, to fail them when a link drops. |
| `mark_all_dirty(mirror)` | Has everything sent again, as after a device restarts. |
| `remove_mirror(mirror)` | Forgets a mirror. |

A call that's refused fails with `:out_of_range`, `:unknown_mirror`, `:not_under_way` or
`:budget_too_small`, and changes nothing. Values are compared by `==`, so -0.0 doesn't replace 0.0,
and writing a NaN always dirties.

## Sending a budget at a time
If a link can only carry so much in each tick, give the plan a budget, in the units of the mirror's
costs. It can differ each time, and you can mix plans with and without one. With the `send` above:

```stet
fn main() {
  var row = DirtyArray.new(List.filled(32, u8(0)))
  costs = Costs { per_transfer: 4, per_item: 1, max_length: 16 }
  display = row.add_mirror(costs, is_up_to_date: true)
  row.set(30, 9)

  for tick in 1..=3 {
    row.write(0, List.filled(6, u8(tick)))  // This alone is more than the link can carry.
    for transfer in row.plan(display, budget: 8).transfers {
      was_sent = send(transfer.start, transfer.values)
      if was_sent { row.acknowledge(transfer.ticket) } else { row.report_failure(transfer.ticket) }
    }
  }
}
```
It prints `0: [1, 1, 1, 1]`, `4: [2, 2]` and `30: [9]`, so the busy start doesn't hold up the end.
- **What's taken.** A mirror's dirty positions stand in line: first those from its resume point up,
  and then those from 0 up. A plan takes as many from the front as can be covered within the budget,
  and sends them as an ordinary plan would if only they were dirty. The rest stay dirty, and go later
  with the values that they have then.
- **Where it resumes.** The resume point moves to the first position in line that was left, or to 0 if
  none was. Only a plan moves it, so what's written or fails behind it waits for its turn.
- **How long a position can wait.** The plans that pass it over never send anything twice between
  them, so it waits for less than one trip round the array. In an array of n items, it goes in one of
  the next n plans that aren't refused. If each budget can pay for a run of k items, at most n / k
  plans pass it over, rounded up. Above, k is 4, so that's 8. If its transfer fails, it waits again.
- **A budget that's too small** is refused with `:budget_too_small`. That's one below 0, or below
  `per_transfer + per_item` while anything is dirty.

## Reading a device back
Pass polled values and echoes to `record_reading`. A reading only means that the device holds those
values now. In each tick, report on what has arrived, then read the device, and then plan.

```stet
fn main() {
  var row = DirtyArray.new(List.filled(8, u8(0)))
  costs = Costs { per_transfer: 4, per_item: 1, max_length: 16 }
  desk = row.add_mirror(costs, is_up_to_date: true)
  row.set(1, 7)

  // The desk hasn't been sent the 7 yet, and someone has moved its last fader to 5.
  row.record_reading(desk, 0, [0, 0, 0, 0, 0, 0, 0, 5])
  Console.print("{row.items.map(byte => Int(byte))}")
  for transfer in row.plan(desk).transfers {
    was_sent = send(transfer.start, transfer.values)
    if was_sent { row.acknowledge(transfer.ticket) } else { row.report_failure(transfer.ticket) }
  }
}
```
It prints `[0, 7, 0, 0, 0, 0, 0, 5]` and `1: [7]`, so your write and the fader's move are both kept.
- **A position that's dirty or under way for that mirror is skipped.** Nothing changes there, for any
  mirror, whatever the value. When a device restarts, call `mark_all_dirty` before you read it.
- **At a clean position, it acts just as `write_from` does.** A value that differs is stored, and owed
  to the other mirrors. It's refused in the same way too, issues no ticket, and moves no resume point.
- **An echo** can be passed just before you acknowledge its transfer, or just after.

Nobody can tell from a value whether the device changed it or just hasn't caught up, so there are
limits:
- A device's own change at a skipped position is overwritten, or unseen until a later reading, even if
  its mirror is called up to date meanwhile.
- What a transfer left in a bridged gap can be taken for a change, if you read before reporting on it.
  So can what it left over a later `write_from`, or over a newer transfer that overtook it, and the
  newer value is then lost. If your link can reorder transfers, report before you pass an echo.
- A NaN at a clean position counts as a change, so each such reading owes it to the other mirrors.

**Don't pass polled values or echoes to `write_from`,** which takes every value for a change. A blank
device then wipes the array. A write of yours is lost in silence if its transfer failed or a budget
left it. A second device undoes the first one's moves. And if a device echoes two quick writes or a NaN
before you acknowledge them, it's sent them for ever.

## Taking a change from a device
If you know that a device has changed by itself, as when it tells you that a fader has moved, write
the values as coming from its mirror. The other mirrors get them, and it isn't sent them back.

```stet
fn main() {
  var row = DirtyArray.new(List.filled(32, u8(0)))
  costs = Costs { per_transfer: 4, per_item: 1, max_length: 16 }
  desk = row.add_mirror(costs, is_up_to_date: true)
  screen = row.add_mirror(costs, is_up_to_date: true)
  row.write_from(desk, 10, [5, 6])
  Console.print("desk {row.price(desk)}, screen {row.price(screen)}")
}
```
It prints `desk 0, screen 6`, since only the screen is owed a transfer.
- **The device's values win.** None of the positions stays dirty for it, even one that was waiting for
  a plan. So adopting all that a device holds needs no transfers to it. The call issues no ticket, and
  moves no resume point.
- **A transfer that's under way to it can undo its change.** The array can't tell which came first. So
  when you report on that transfer, the positions where it may have put an older value become dirty,
  and the device is sent its own values there. The same goes for a change that a reading took.
- **In each tick, report on what has arrived, then write the device's changes, and then plan.** Its
  latest values then clear what the reports dirtied, so a fader that moves in every tick causes no
  transfers.
- **An unknown mirror** is refused with `:unknown_mirror`, whatever the start.

## What you have to do
- **Report on every transfer.** Until you do, no plan repeats it. Report a failure only once the
  transfer can no longer arrive.
- **If a transfer overtakes one from an earlier plan, report on the newer one first.** The array then
  resends what the older one overwrote. If your link can reorder transfers and you can't tell when it
  has, wait for one plan to end before you make the next. If it keeps their order, you can report in
  any order, though that may cause a resend. One plan's transfers never overlap, so their order
  doesn't matter.
- **Give `record_reading` and `write_from` only what the device holds now.** If a transfer has reached
  those positions since the device gave the values, and you've reported on it, drop them or use `write`.

## An array can't be copied
A copy wouldn't know what its mirrors were sent afterward, so a program that copies an array, or
anything that holds one, doesn't build. Nor can one go in `shared_state`, which copies what it holds.
You can move, lend, return and drop an array, and keep it in a record or a list. Its items, mirror
ids, tickets, costs, transfers and plans can all be copied.
- **To undo,** keep `saved = copy row.items`, and later call `row.write(0, saved)`. What that changes
  is dirty, like any other write, so the next plan undoes it on the mirror too.
- **To price a plan without making it,** call `row.price(mirror)`. It only reads the array, so it
  issues no ticket, and what was dirty stays dirty.
- **To start a second array from the same items,** call `DirtyArray.new(copy row.items)`. It has no
  mirrors until you add them, and it refuses the first one's ids and tickets with `:unknown_mirror`.

Stet does let a test write `copy row`. Don't, since such a copy can call a stale mirror up to date.

## Time and memory
A write takes constant time for each mirror. A plan scans one bit for each position, and then takes
time in proportion to the items that it sends. A report takes time in proportion to its transfer.
Each mirror takes a little over 8 bytes for each position, and planning borrows about 16 more for
each dirty one. Each transfer takes about 120 bytes more. On a 4K frame (bench/main.stet), a plan took
0.5 ms for 1,000 scattered pixels, 14 ms for 100,000, and 0.4 s for all 8 million. With a `max_length`
of 1, and so 8 million transfers, it took 2.2 s and 1.2 GB. A price is just the planning, with no
tickets and no items copied. It took 4 ms for the 100,000 pixels, and 0.2 s for them all.

A plan with a budget scans the bits from its resume point until the budget runs out. Apart from that,
it takes time in proportion to what the budget could pay for, however much is dirty. The whole frame
took 0.2 s in 2,025 plans, and about as long in 129,600. With one pixel in each plan, it took 1.2 s.

`write_from` and `record_reading` take time in proportion to their values, as a write does. With three
mirrors, `write_from` took 60 ms for the whole frame in one call, and 0.2 s with one pixel in each. A
reading of the whole frame took 7 ms if nothing had changed, and 0.4 s if every pixel had.

## What's proved
- A plan's transfers carry the present value of every position that it takes, which without a budget
  is every dirty one. They're in order, don't overlap, and keep within the array and the maximum
  length.
- A plan costs what it says, and no other ranges within that length cover the positions that it took
  for less. A tie goes to the fewest items, and then to the fewest transfers.
- A plan never costs more than its budget. It takes the front of the line and skips nothing, and no
  ranges within the budget would cover the next position too. It takes something if anything is dirty.
- What a plan doesn't take stays dirty, and `left` is exactly how many that is. The resume point starts
  at 0, a plan moves it as described above, and no other call does.
- A dirty position stays dirty until a plan takes it or `write_from` has it from that mirror. In an
  array of n items, fewer than n plans pass it over, and they send no position twice between them,
  whatever other calls are made, readings included (`wait_through` in proved.stet).
- A price is exactly the cost of the ordinary plan that would be made next (`price_then_plan` in
  proved.stet), and is 0 if nothing is dirty. A plan whose budget meets it has that cost too, and
  leaves nothing. Asking for it can't change the array, which is only lent for reading.
- Each transfer starts and ends on a dirty position, and every gap that it bridges costs less than
  another transfer would.
- A mirror keeps the costs that it was added with, and stays until you remove it. Its id is never
  used again.
- With `set` or `write`, an equal value changes nothing. Any other is stored, and dirties just its own
  position, for every mirror. No call changes an item without dirtying it for every mirror, apart from
  the one that the value came from.
- `write_from` stores what `write` would, and dirties the same positions for every other mirror. For
  the mirror that the values came from, the positions written stop being dirty, and the call dirties
  nothing, though a later report can. It puts no transfer under way, and ends none.
- A reading changes nothing, for any mirror, at a position that's dirty or under way for its own, or
  whose value is equal. It stores each other value, and dirties that position for every other mirror.
  It changes no position's status for its own mirror, puts no transfer under way, and ends none. So
  reading the whole of a device that's up to date stores what `write` would, and owes the differences
  to every other mirror.
- If a device hasn't changed by itself, and you've reported on all that has reached it, reading it
  changes no item and no status (`be_read` in proved.stet). That's for integers, so NaNs are left out.
- An acknowledgment cleans the positions that were waiting for that transfer. It never cleans a dirty
  one, so a write made after planning stays dirty. It only dirties one that a later transfer had
  already brought, or that `write_from` or a reading took from that mirror after the transfer was
  planned.
- A failure dirties the transfer's range, apart from what's waiting for a later transfer, and nothing
  outside it.
- `is_up_to_date` is true exactly when nothing is dirty and nothing is under way, and
  `tickets_under_way` lists just the tickets that were planned and not reported on, oldest first.
- Planning or reporting for one mirror leaves the items and every other mirror as they were.
- A call is refused only for a position outside the array, a mirror that it doesn't have, a ticket
  that isn't under way or a budget that's too small. It then fails with that problem, and changes
  nothing.
- If you follow "What you have to do", a device holds all of the array's values when `is_up_to_date`
  is true. It holds the value at each clean position whenever you've reported on all that has reached
  it. That's so after any sequence of calls, with any mix of plans, transfers that arrive in any
  order or garble their range, and reports that come late (`mirror_through` in proved.stet). It covers
  readings at any time, and a device that changes by itself, within the limits below.
- From any state, a mirror is up to date once you've reported on what's under way, made one more plan
  without a budget and acknowledged its transfers in turn, with no write meanwhile (`catch_up` in
  proved.stet).
- Every call ends, and no index or sum goes out of range. The one panic that's left is a check at
  run time, that there's a number left for a new mirror, a transfer or a change from a mirror.

## Where the proofs stop
- The planner's proof is the same for any type of item, and the rest are checked for arrays of Int.
  They assume the claims of Stet's own libraries, and that memory doesn't run out.
- The proof about a device assumes that only one array sends to it, and that no transfer arrives
  twice. It also assumes that you call `write_from` or `record_reading` at the moment when the device
  changes by itself, and `mark_all_dirty` at the moment when it loses what it held. A delay before
  one of those calls isn't covered, and nor is a change that a reading skips as under way. In those
  cases a stale device can be called up to date.
- That proof says that a device and the array agree, but not that they agree on what you wrote.
  `write_from` replaces a write of yours that hasn't reached the device. A reading can replace one only
  where the position is clean for the device that's read, even if another mirror is still owed it.
- It's proved that a mirror's id has a newly drawn stamp, and that an array refuses an id that it
  doesn't have. That two arrays don't draw the same stamp is a matter of chance: about 1 in 2^63 for
  each pair of mirrors. In a test with parameters, Stet makes up the stamps, and they may be equal.
  So may those of a program that provides `Random` itself, from a seed that it uses twice.

## What's only tested
- That two real arrays refuse each other's ids and tickets.
- That a program can't copy an array or make up a ticket. The compiler checks that in each program,
  and test/misuse.sh tries it.
- That nothing is resent over a link that's reliable and in order, if the reports are in order too,
  however many plans are under way, so long as the device doesn't change by itself.
- That a fader causes no transfers to its desk if each tick's move goes to `write_from`, after the
  reports and before the plan. If it rests in some ticks, it can be sent its own values for as long as
  it moves.
- That with two desks that are both read in each tick, the second follows the first one's fader.
- That over a link that's reliable and in order, the sending ends if a device echoes each transfer
  before it's acknowledged, NaNs included.
- That a long run is cut with its remainder last.
- That where covers tie in cost, items and transfers, a plan with a budget picks the same one as an
  ordinary plan.
- That at most n / k plans pass a position over. What's proved is the looser limit, of fewer than n.
- That the numbers last until an array has had 2^56 mirrors, or a mirror about as many transfers,
  calls of `write_from` and values changed by readings.
- Items other than integers, with texts and floats.
- That another program can be released with the package, for the two that test/user.sh tries.

The times and sizes above were measured by hand. test/large.stet checks the plans for a 4K frame. Of
their time, it only checks that sending the frame in small plans, adopting it or polling it takes less
than 10 s.
