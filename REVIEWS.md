# Reviews

## 2027-01-07, at d3f9554
One small bug, and four gaps for the owner. Nothing else went wrong in what I tried, from a program
that imports the package:
- 6,000 random runs, with 449,117 plans, against a slow planner and three pretend devices. They had 0
  to 129 texts, costs from 0 to the largest Int, budgets that wrap round, restarts, late
  reports, transfers that are swapped or garbled, and devices that change by themselves. Prices, costs,
  ties, `left` and the n / k wait were right, and no stale device was called up to date.
- A 4K frame with free and huge costs, read back a pixel at a time while it was all under way, and
  then failed. The slowest step took 1.5 s, for 8 million transfers.
- The largest budget, another array's mirror, the array's own items as the values, -0.0 and NaN.
- Faders, echoes and polled devices on slow and failing links, which gave what's below.

In each case the mirrors start up to date, and cost 4 a transfer and 1 an item, with at most 16 items.

### Bug: a device that echoes a NaN is sent it for ever
- **Input.** Make `DirtyArray<F64>.new([0.0])` with one mirror, `desk`, and call `set(0, 0.0 / 0.0)`
  once. In each of 100 ticks, plan. For each transfer `t`, call `write_from(desk, t.start, t.values)`
  and then `acknowledge(t.ticket)`.
- **Right answer.** One transfer, and then the desk is up to date, as happens with 1.5 for the NaN.
  README.md says that if the device only echoes what the transfer carries, an acknowledgment dirties
  nothing, and NOTES.md that echoing a transfer causes no resend. README.md does say that writing a NaN
  always dirties, but that's ruled out for the mirror that it came from (rule 20).
- **What it did.** It planned 100 transfers. The position is then still `:dirty`, and `is_up_to_date`
  is false. With the echo after the acknowledgment, it plans one.

### Gaps for the owner to decide
These follow from the ticket or NOTES.md, so I don't count them as bugs. The array is 32 zeros.
1. **Reading a device in each tick can lose the program's writes, with no warning.** Follow README.md's
   order (report, read the whole desk, plan), and call `set(3, 7)` and `set(30, 9)` just before a plan.
   - If the transfers are lost and reported as failed, the next reading puts 0 back in both. They're
     never sent again, and the desk is called up to date (rule 5 allows this).
   - If they garble the desk, the garbage goes into the array and on to the screen.
   - If nothing fails but the budget is 5, position 30 is left, and the next reading puts 0 back.
   - If they just take three ticks, both arrive, but the screen is sent 7, 0 and 7 at position 3.
2. **A late echo undoes a newer write.** Set position 3 to 7 and plan, then to 8 and plan. Acknowledge
   the first, write the desk's echo of 7 from it, and acknowledge the second. The array holds 7, and
   the next plan sends 7 over the desk's 8.
3. **A fader can still be dragged back for as long as it moves, even with the reports first.** This is
   the open question in NOTES.md. Say that the desk only tells of changes, the fader moves in every
   second tick, and a transfer takes two. One `set` of the fader, planned in the tick before it starts
   moving, led to 50 more transfers in 100 ticks, and the fader was dragged back 50 times. There were
   none when its value was passed to `write_from` in every tick.
4. **A fader in a bridged gap is sent its own value.** If position 4 is written from the desk in each
   tick, and the program changes 3 and 5, all 100 of 100 plans carry position 4. Case 5 asks for this,
   but on a slow link it's the drag that the ticket complains of.
