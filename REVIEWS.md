# Reviews

## 2027-01-07, at d3f9554
One small bug, and four gaps for the owner. Nothing else went wrong in what I tried, from a program
that imports the package:
- 6,000 random runs, with 449,117 plans, against a slow planner and three pretend devices. They had 0
  to 129 texts, costs from 0 to the largest Int, budgets that wrap round, restarts, late
  reports, transfers that are swapped or garbled, and devices that change by themselves. Prices, costs,
  ties, `left` and the n / k wait were right, and no stale device was called up to date.
- A 4K frame with free and huge costs, read back a pixel at a time while it was all under way, and
  then failed. The slowest step took 1.5 s, for 8 million transfers.
- The largest budget, another array's mirror, the array's own items as the values, -0.0 and NaN.
- Faders, echoes and polled devices on slow and failing links, which gave what's below.

In each case the mirrors start up to date, and cost 4 a transfer and 1 an item, with at most 16 items.

### Bug: a device that echoes a NaN is sent it for ever
- **Input.** Make `DirtyArray<F64>.new([0.0])` with one mirror, `desk`, and call `set(0, 0.0 / 0.0)`
  once. In each of 100 ticks, plan. For each transfer `t`, call `write_from(desk, t.start, t.values)`
  and then `acknowledge(t.ticket)`.
- **Right answer.** One transfer, and then the desk is up to date, as happens with 1.5 for the NaN.
  README.md says that if the device only echoes what the transfer carries, an acknowledgment dirties
  nothing, and NOTES.md that echoing a transfer causes no resend. README.md does say that writing a NaN
  always dirties, but that's ruled out for the mirror that it came from (rule 20).
- **What it did.** It planned 100 transfers. The position is then still `:dirty`, and `is_up_to_date`
  is false. With the echo after the acknowledgment, it plans one.

### Gaps for the owner to decide
These follow from the ticket or NOTES.md, so I don't count them as bugs. The array is 32 zeros.
1. **Reading a device in each tick can lose the program's writes, with no warning.** Follow README.md's
   order (report, read the whole desk, plan), and call `set(3, 7)` and `set(30, 9)` just before a plan.
   - If the transfers are lost and reported as failed, the next reading puts 0 back in both. They're
     never sent again, and the desk is called up to date (rule 5 allows this).
   - If they garble the desk, the garbage goes into the array and on to the screen.
   - If nothing fails but the budget is 5, position 30 is left, and the next reading puts 0 back.
   - If they just take three ticks, both arrive, but the screen is sent 7, 0 and 7 at position 3.
2. **A late echo undoes a newer write.** Set position 3 to 7 and plan, then to 8 and plan. Acknowledge
   the first, write the desk's echo of 7 from it, and acknowledge the second. The array holds 7, and
   the next plan sends 7 over the desk's 8.
3. **A fader can still be dragged back for as long as it moves, even with the reports first.** This is
   the open question in NOTES.md. Say that the desk only tells of changes, the fader moves in every
   second tick, and a transfer takes two. One `set` of the fader, planned in the tick before it starts
   moving, led to 50 more transfers in 100 ticks, and the fader was dragged back 50 times. There were
   none when its value was passed to `write_from` in every tick.
4. **A fader in a bridged gap is sent its own value.** If position 4 is written from the desk in each
   tick, and the program changes 3 and 5, all 100 of 100 plans carry position 4. Case 5 asks for this,
   but on a slow link it's the drag that the ticket complains of.

## 2027-01-07, at 8cd6288
Two bugs, both with `write_from`, and five more gaps. The code is as it was for the review above, so
its bug and gaps still stand. I left the planner's answers alone, and nothing else went wrong in:
- 17 types of item, such as optionals, variants, tuples, Maps and `Frozen`, run and released, with and
  without `must only panic explicitly`. A server was released too. A library built on the package gave
  the same answers from Python and JavaScript, over 20,000 random calls.
- Four cores that wrote, planned, acknowledged and failed at once, through a `locked port`.
- 17 ways to edit `items` unseen, copy an array or forge a ticket, such as a constant, a stored call,
  JSON and `tasks.isolated`. None builds. The least and largest Int are refused as a start.
- Times: a 4K frame in 30 mixes of spacing and maximum length, budgets that wrap round, 120 different
  numbers of transfers kept under way, and 100,000 mirrors. The slowest plan took 1.1 s.

Unless a case says otherwise, the array is 32 zeros. The mirrors start up to date, and cost 4 a
transfer and 1 an item, with at most 16 items. Links keep their order, and lose nothing.

### Bug 1: after two quick writes, a device that echoes flickers between them for ever
- **Input.** With one mirror, `desk`, call `set(3, 7)` and plan, and then `set(3, 8)` and plan. From
  then on, take the oldest transfer `t` that's under way. Call `write_from(desk, t.start, t.values)`
  and `acknowledge(t.ticket)`, and plan again. Nothing else is written, and no echo is late.
- **Right answer.** The sending stops, with 8 in the array and the desk. NOTES.md says that echoing a
  transfer causes no resend, and the ticket is there to stop a device being sent its own values. It
  takes two transfers without the echo, or with the echo just after the acknowledgment.
- **What it did.** The desk was sent 7, 8, 7, 8 and so on, until I stopped at 100,000 transfers, and it
  still wasn't up to date. A screen that's added flickers too. README.md warns of a resend if the
  position was written meanwhile, but not of one that never ends. Unlike the NaN above, this happens
  with any values, whenever a position is set in two ticks running and a transfer takes two.

### Bug 2: with two desks, README.md's loop loses a fader's move and drags it back
- **Input.** There are two mirrors, `a` and `b`, and a transfer takes one tick. In each of 100 ticks,
  do as README.md says: acknowledge what has arrived, pass all of `a`'s values and then all of `b`'s to
  `write_from`, and plan for both. Someone moves fader 3 on `a` in every tick. Nobody touches `b`, and
  the program writes nothing.
- **Right answer.** No transfers to `a`, and `b` follows it. README.md says twice that a fader causes
  no transfers if its value is passed in every tick, after the reports and before the plan.
- **What it did.** `a` got 100 transfers, and was dragged back to 0 by each of the 99 that arrived,
  which is the ticket's own complaint. `b` got none. A single move to 5 is lost: everything ends at 0,
  with both desks up to date. If each desk is read and planned for in turn, nothing is ever sent, and
  the two stay different. Each call does what the ticket asks, so it's README.md's promise that fails.

### Gaps for the owner to decide
5. **Reading a device that has just joined or restarted wipes the array.** Take 32 nines and a screen.
   Add a desk that needs everything, or call `mark_all_dirty` for one, and go on with README.md's loop.
   The reading comes before the plan, so the blank desk is sent nothing, the array becomes all zeros,
   and the screen is sent those.
6. **Two arrays that mirror each other can swap values for ever.** Each passes what it receives to
   `write_from`, and is then told that its own transfer arrived. Set position 3 to 1 in one, and to 2
   in the other, in the same tick. 100 ticks took 200 transfers, and the two still disagreed.
7. **Late news of a change leaves a device wrong for good.** Set position 3 to 7 and plan. The fader
   moves to 5, and then the transfer lands and is acknowledged. Now write the desk's 5 from it. The
   array holds 5 and the desk 7, and it's called up to date. README.md forbids that call, but a caller
   may not know when the reading was taken. It also says that the harm is "during" the delay, and this
   outlasts it.
8. **So does a transfer that arrives twice,** which README.md's proof assumes away. Send and
   acknowledge 7 and then 8 at position 3, and let the 7 land again. Its second acknowledgment is
   refused with `:not_under_way`, and the desk holds 7 and is called up to date. "What you have to do"
   doesn't mention repeats.
9. **A web page can't keep an array in a `var`.** `var row = DirtyArray.new(List.filled(8, 0))` at the
   top of a page doesn't build, since the array can't be copied. README.md only names `shared_state`.
