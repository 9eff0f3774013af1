# dirtyarray
This Stet package is an array that remembers what each of several copies, its *mirrors*, hasn't
received. It plans the cheapest contiguous transfers that bring one up to date. Use it for a frame
buffer, an LED strip or a block of registers that's copied to devices at different rates. It does no
input or output: you send the transfers, and tell it how each one ended.

## Getting started
Add it to your program with `stet add PATH_TO_THIS_FOLDER local/dirtyarray`, and write
`may use Random.below` under its entry in your package.stet. It draws a random stamp for each mirror,
and needs no other access. Your first `stet prove` or release takes about a minute longer, since it
proves the planner again. Then put this in src/main.stet, and run `stet run src/main.stet`.

```stet
import local/dirtyarray { Costs, DirtyArray }

// Your own code would talk to the device here, and return false if that failed.
fn send(start: Int, values: [u8]) -> Bool {
  Console.print("{start}: {values.map(byte => Int(byte))}")
  true
}

fn main() {
  var row = DirtyArray.new(List.filled(32, u8(0)))
  costs = Costs { per_transfer: 4, per_item: 1, max_length: 16 }
  display = row.add_mirror(costs, is_up_to_date: true)
  row.set(3, 7)
  row.write(5, [8, 9])
  row.set(20, 1)
  row.set(30, 0)  // This is the value that's there, so it dirties nothing.

  for transfer in row.plan(display).transfers {
    was_sent = send(transfer.start, transfer.values)
    if was_sent { row.acknowledge(transfer.ticket) } else { row.report_failure(transfer.ticket) }
  }
}
```
It prints `3: [7, 0, 8, 9]` and `20: [1]`, since only the first gap is worth bridging. For a longer
example, with two mirrors and a lost packet, run `stet run demo/main.stet` in this folder.

## The calls
For each mirror, a position is *dirty* once a write changes it, *under way* once a plan takes it, and
*clean* once its transfer is acknowledged. To *report* on a transfer is to acknowledge or fail it.

| Call | What it does |
|-|-|
| `DirtyArray.new(items)` | Makes an array of a fixed size, of any type that has `==`. Read it as `array.items`. |
| `add_mirror(costs)` | Adds a mirror that needs everything, or nothing with `is_up_to_date: true`. |
| `set(position, value)`, `write(start, values)` | Stores the values that differ, and dirties their positions for every mirror. |
| `record_reading(mirror, start, values)` | Takes values that this mirror's device was polled for, or has echoed. |
| `write_from(mirror, start, values)` | Writes a change that you know the device made, or adopts what it holds. |
| `plan(mirror)` | Returns the cheapest `transfers` and their `cost`, and puts the dirty positions under way. Each transfer has a `start`, its own copy of the `values`, and a `ticket`. |
| `plan(mirror, budget)` | Does the same for as many dirty positions as the budget can pay for. The plan's `left` says how many stay dirty. |
| `price(mirror)` | Returns the `cost` that `plan(mirror)` would have now, and changes nothing. |
| `acknowledge(ticket)` | Says that a transfer arrived. |
| `report_failure(ticket)` | Says that it failed and may have garbled its range, which is then sent again. |
| `status(mirror, position)` | Returns `:clean`, `:dirty` or `:under_way`. |
| `is_up_to_date(mirror)` | Says whether no position is dirty and no transfer is under way. |
| `tickets_under_way(mirror)` | Lists the tickets that haven't been reported on, to fail them when a link drops. |
| `mark_all_dirty(mirror)` | Has everything sent again. |
| `remove_mirror(mirror)` | Forgets a mirror. |

A call that's refused changes nothing, and fails with `:unknown_mirror`, `:out_of_range`,
`:not_under_way` or `:budget_too_small`. An unknown mirror is refused first. Your own claims can use
the terms `is_dirty`, `is_clean`, `is_under_way`, `is_idle`, `costs_of` and `resume_point`.

### Sending a budget at a time
If a link can only carry so much in each tick, give the plan a budget, in the units of the mirror's
costs. It can differ each time, and you can mix plans with and without one. This example borrows the
import and `send` from the first.

```stet
fn main() {
  var row = DirtyArray.new(List.filled(32, u8(0)))
  costs = Costs { per_transfer: 4, per_item: 1, max_length: 16 }
  display = row.add_mirror(costs, is_up_to_date: true)
  row.set(30, 9)

  for tick in 1..=3 {
    row.write(0, List.filled(6, u8(tick)))  // This alone is more than the link can carry.
    for transfer in row.plan(display, budget: 8).transfers {
      was_sent = send(transfer.start, transfer.values)
      if was_sent { row.acknowledge(transfer.ticket) } else { row.report_failure(transfer.ticket) }
    }
  }
}
```
It prints `0: [1, 1, 1, 1]`, `4: [2, 2]` and `30: [9]`, so the busy start doesn't hold up the end.

A mirror's dirty positions stand in line: first those from its *resume point* up, and then those from
0 up. A plan takes as many from the front as the budget can cover, and sends them as an ordinary plan
would if only they were dirty. The resume point then moves to the first that was left, or to 0 if none
was. A budget is too small if it's below 0, or below `per_transfer + per_item` while anything is dirty.

### Reading a device back
A reading only says what a device holds now, and the device may not have caught up. So
`record_reading` skips each position that's dirty or under way for that mirror. At a clean one it acts
as `write_from`, which stores the device's value and owes it to the other mirrors alone.

Call `write_from` yourself when you know that the device has changed, as when a mixing desk tells you
that a fader has moved. It skips nothing, and leaves none of its positions dirty for that mirror.

```stet
import local/dirtyarray { Costs, DirtyArray }

fn main() {
  var row = DirtyArray.new(List.filled(8, 0))
  costs = Costs { per_transfer: 4, per_item: 1, max_length: 16 }
  desk = row.add_mirror(costs, is_up_to_date: true)
  screen = row.add_mirror(costs, is_up_to_date: true)
  row.set(1, 7)

  // The desk hasn't been sent the 7 yet, and someone has moved its last fader to 5.
  row.record_reading(desk, 0, [0, 0, 0, 0, 0, 0, 0, 5])
  Console.print("{row.items}: desk {row.price(desk)}, screen {row.price(screen)}")

  // Now the desk tells us that someone has moved fader 1 to 3.
  row.write_from(desk, 1, [3])
  Console.print("{row.items}: desk {row.price(desk)}, screen {row.price(screen)}")
}
```
It prints `[0, 7, 0, 0, 0, 0, 0, 5]: desk 5, screen 10`, since the reading keeps both your write and
the move. Then it prints `[0, 3, 0, 0, 0, 0, 0, 5]: desk 0, screen 10`, since the desk's own value wins.

## What you have to do
- **Report on every transfer.** Until you do, no plan repeats it. Report a failure only once the
  transfer can no longer arrive.
- **If a transfer overtakes one from an earlier plan, report on the newer one first.** The array then
  resends what the older one overwrote. If you can't tell when that happens, wait for one plan to end
  before you make the next. On a link that keeps its order, you can report in any order, though that
  may cause a resend. The order of one plan's own transfers never matters.
- **In each tick, report on what has arrived, then pass in the device's values, and then plan.** An
  echo can come just before its acknowledgment or just after, but report first if your link can
  reorder transfers.
- **Pass in only what the device holds now.** If a transfer has reached those positions since it gave
  the values, and you've reported on that transfer, drop them or use `write`.
- **Don't pass polled values or echoes to `write_from`,** which takes every value for a change. A blank
  device would wipe the array, writes that weren't delivered would be lost, two devices would undo each
  other's moves, and an echo could be sent back for ever.
- **Call `mark_all_dirty` as soon as a device loses what it held,** and before you read it.
- **Let only one array send to a device.**

## Limits
**A device can be wrong while it's called up to date.**
- Late news of a change, or a transfer that arrives twice, can leave it wrong for good.
- It's also wrong until you tell the array that it has changed or restarted.
- Its own change at a position that a reading skips is overwritten, or unseen until a later reading.

**A write of yours can be lost.**
- `write_from` replaces one that hasn't reached the device. A reading replaces one that's clean for the
  device that's read, even if another mirror is still owed it.
- A reading goes by a position's status alone. So if you read before you report on a transfer, what
  that left can be taken for a change: in a bridged gap, over a later `write_from`, or over a newer
  transfer that overtook it. The newer value is then lost.

**A device can be sent its own values.**
- A transfer that's under way may land on top of a device's change. So when you report on it, those
  positions become dirty, and the device's values are sent back.
- For that reason, a desk that only tells of changes, by `write_from`, can be dragged back for as long
  as its fader moves.
- A fader in a bridged gap is sent its own value.
- Two arrays that mirror each other by `write_from` can swap values for ever.

**Values are compared by `==`.** So -0.0 doesn't replace 0.0, and writing a NaN always dirties. Each
reading of a NaN at a clean position owes it to the other mirrors again.

**An array can't be copied,** since a copy wouldn't know what its mirrors were sent afterward.
- A program that copies one, or anything that holds one, doesn't build. So it can't go in
  `shared_state`, and a web page can't keep one in a top-level `var`. Stet does let a test write
  `copy row`, but such a copy can call a stale mirror up to date.
- You can move, lend, return and drop an array, and keep it in a record or a list. Its items, mirror
  ids, tickets, costs, transfers and plans can all be copied.
- To undo, keep `saved = copy row.items`, and later call `row.write(0, saved)`. To start a second array,
  with no mirrors, call `DirtyArray.new(copy row.items)`.

**Ids and numbers are finite.**
- An array tells another's ids and tickets from its own by their stamps, and two mirrors draw the same
  one about once in 2^63. That's likelier in a test with parameters, where Stet makes them up, and in a
  program that provides `Random` from a seed that it uses twice.
- `add_mirror`, `plan`, `write_from` and `record_reading` panic once an array has had 2^56 mirrors, or a
  mirror about as many transfers and changes of its own. So a `must not panic` program can't use the
  package.

## Time and memory
Each mirror takes a little over 8 bytes for each position, and each transfer about 120 more. Planning
borrows about 16 for each dirty position. These times were measured by hand, on a 4K frame of 8 million
pixels with three mirrors, as in bench/main.stet.

| Call | Its time is in proportion to | On a 4K frame |
|-|-|-|
| A write | Its values, for each mirror | `write_from` took 60 ms for the frame, or 0.2 s a pixel at a time. |
| A reading | The same | It took 7 ms if nothing had changed, and 0.4 s if every pixel had. |
| A plan | The items that it sends, after a scan of one bit for each position | It took 0.5 ms for 1,000 scattered pixels, 14 ms for 100,000 and 0.4 s for all. With a `max_length` of 1, it took 2.2 s and 1.2 GB. |
| A plan with a budget | What the budget could pay for, and a scan of the bits that it passes | The frame took 0.2 s in 2,025 plans or in 129,600, and 1.2 s a pixel at a time. |
| A price | The same as a plan, with nothing copied | It took 4 ms for the 100,000 pixels, and 0.2 s for all. |
| A report | Its transfer | Acknowledging the frame took 16 ms. |

## What's proved
The planner's proof holds for any type of item, and the rest are checked for arrays of Int. They assume
the claims of Stet's own libraries, and that memory doesn't run out.

**Devices** (laws/device.stet and laws/catching_up.stet)
- If you do what you have to, a device holds all of the array's values when `is_up_to_date` is true. It
  holds the value at each clean position whenever you've reported on all that has reached it. That's so
  after any sequence of calls, with transfers that arrive in any order or garble their range, and
  reports that come late. The proof leaves out the first group of limits above. It says that the two
  agree, and not that they agree on what you wrote.
- Reading a device that hasn't changed by itself does nothing, once you've reported on all that has
  reached it. That's for integers, so NaNs are left out.
- From any state, a mirror is up to date once you've reported on what's under way, made one more plan
  without a budget and acknowledged its transfers in turn, with no write meanwhile.

**Plans and prices**
- A plan's transfers carry the present value of every position that it takes, which without a budget is
  every dirty one. They're in order, don't overlap, and keep within the array and the maximum length.
- A plan costs what it says, and no other transfers cover those positions for less. A tie goes to the
  fewest items, and then to the fewest transfers.
- Each transfer starts and ends on a dirty position, and every gap that it bridges costs less than
  another transfer would.
- A price is exactly the cost of the next ordinary plan, and is 0 if nothing is dirty. A plan whose
  budget meets it has that cost too, and leaves nothing (laws/prices.stet).

**Budgets**
- A plan never costs more than its budget. It takes the front of the line, and no transfers within the
  budget would cover the next position too. It takes something if anything is dirty.
- What it doesn't take stays dirty, and `left` is exactly how many that is. The resume point starts at
  0, a plan moves it as described above, and no other call does.
- A dirty position stays dirty until a plan takes it or `write_from` has it from that mirror. In an
  array of n items, fewer than n plans pass it over, and they send no position twice between them,
  whatever other calls are made (laws/waiting.stet).

**Writes and readings**
- With `set` or `write`, an equal value changes nothing. Any other is stored, and dirties just its own
  position. No call changes an item without dirtying it for every mirror, apart from the one that the
  value came from.
- `write_from` is such a write for every other mirror. For its own, it dirties nothing, and just the
  positions written stop being dirty.
- A reading changes nothing at a position that it skips, or whose value is equal. It stores each other
  value, dirties that position for every other mirror, and changes no status for its own.
- None of these puts a transfer under way, or ends one.

**Reports**
- An acknowledgment cleans the positions that were waiting for that transfer. It never cleans a dirty
  one, so a write made after planning stays dirty. It only dirties one that a later transfer had
  already brought, or that came from that mirror after the transfer was planned.
- A failure dirties the transfer's range, apart from what's waiting for a later transfer, and nothing
  outside it.
- `is_up_to_date` answers exactly as the table says, and `tickets_under_way` lists just the tickets
  that were planned and not reported on, oldest first.

**Mirrors and refusals**
- Planning or reporting for one mirror leaves the items and every other mirror as they were.
- A mirror keeps the costs that it was added with, and stays until you remove it. Its id has a newly
  drawn stamp, and the array never uses that id again.
- A call is refused only for a mirror that the array doesn't have, a position outside it, a ticket that
  isn't under way or a budget that's too small. It then fails with that problem, and changes nothing.
- Every call ends, and no index or sum goes out of range. The only panic is the one in the limits,
  which is checked at run time.

## What's only tested
**Plans**
- A long run is cut into full transfers, with the remainder last.
- Where covers tie in cost, items and transfers, a plan with a budget picks the ordinary plan's.
- If each budget can pay for a run of k items, at most n / k plans pass a position over, rounded up.

**Devices on a link that's reliable and in order**
- Nothing is resent if the reports are in order too, and the device doesn't change by itself.
- The sending ends if a device echoes each transfer before it's acknowledged, NaNs included.
- A moving fader causes no transfers to its desk if its value goes to `write_from` in every tick,
  after the reports and before the plan.
- With two desks that are both read in each tick, the second follows the first one's fader.

**The package**
- Two real arrays refuse each other's ids and tickets.
- A program can't copy an array or make up a ticket. The compiler checks that, and test/misuse.sh tries
  it.
- Texts and floats work as items, and the numbers last as long as the limits say.
- The examples above run, and two programs that use the package can be released (test/user.sh).
- The plans for a 4K frame are right, and sending it in small plans, adopting it or polling it takes
  less than 10 s (test/large.stet).

To check all of this, run `stet prove --thorough` and then `stet test --thorough --scripts`.
