# Notes

## Open questions about the spec
- **Should a reading also skip a clean position that an older transfer may still overwrite?** Set a
  position to 7 and plan, and then to 8 and plan. Say that the link swaps them, the 8 is acknowledged,
  and the 7 is echoed before it's reported on. The position is clean, so the reading takes the 7, and
  the 8 is lost. That follows the ticket's rule, but its limits only name a bridged gap. README.md
  gives this one too, and says to report first on such a link.

## Rules that must always hold
1. A mirror that's called up to date holds exactly what the array holds, with any mix of plans,
   apart from a change of the device's own that no write from it or reading has taken yet.
2. A plan covers the positions that it takes, with transfers that don't overlap, leave the array or
   exceed the maximum length. Without a budget, it takes every dirty position.
3. No other set of transfers covers them for less, and a clean gap is bridged only when that pays.
4. A write made after a transfer was planned stays dirty when that transfer is acknowledged. If it
   came from that mirror, even by a reading, and the transfer may have overwritten it, it becomes
   dirty when that transfer is reported on.
5. What a failed transfer carried is sent again, even if an older one is acknowledged afterward, unless
   the device's own value for it is passed to `write_from` after the failure is reported.
6. Writing an equal value dirties nothing.
7. Planning for one mirror, or reporting on its transfers, never changes what another is owed.
8. An array refuses another array's mirror ids and tickets.
9. A mirror keeps the costs that it was added with.
10. Once nothing is under way, one plan that leaves nothing and arrives whole brings a mirror up to
    date.
11. A program that uses the package can be released.
12. A mirror belongs to one array alone. No program can take an array back to before a transfer was
    planned, or get a ticket for its mirror from anywhere else.
13. A price is exactly the cost of the plan without a budget that would be made at that moment, and
    asking for it changes nothing.
14. A plan never costs more than its budget. It takes as many positions from the front of the line as
    can be covered within that, and skips none.
15. No dirty position waits for ever, whatever is written or fails meanwhile: the plans that pass it
    over never send any position twice between them. A write of it from that mirror ends the wait,
    and a reading doesn't.
16. Only a mirror's own plans move its resume point: to the first position in line that was left, or
    to 0 if none was.
17. A link never stalls in silence. While anything is dirty, a plan takes something or is refused.
18. Apart from scanning one bit for each position, a plan with a budget takes time in proportion to
    what the budget could pay for, however much is dirty.
19. A change that comes from one mirror is owed to every other mirror, like any write.
20. A write from a mirror never makes anything dirty for that mirror, and leaves none of its positions
    dirty there, whether or not their values changed. It issues no ticket.
21. A reading never replaces or cancels a value that's still owed to that device. Where a position is
    dirty or under way for its mirror, it changes nothing for any mirror, whatever the value.
22. At each clean position, a reading acts just as a write from that mirror does. So reading the whole
    of a device that's up to date leaves its values in the array, and owes the differences to every
    other mirror.
23. If a device never changes by itself, and all that has reached it is reported on first, reading it
    changes nothing, NaNs apart.
24. A reading is refused just as a write from a mirror is, issues no ticket, and takes time in
    proportion to its values.

## Other rules
- A long run is cut into full transfers, with the remainder last.
- A plan with a budget has the very transfers that an ordinary plan would have if only the positions
  that it took were dirty, with the same ties.
- A value that's changed and then changed back is still dirty.
- A position that's under way isn't dirty, so no plan has to cover it. Its mirror isn't up to date
  until the transfer is acknowledged.
- If a link swaps two overlapping transfers, the caller has to report on the newer one first. Links
  that keep their order don't pay for a resend.
- A failed transfer may have garbled its whole range, with the gaps that it bridged. So all of that
  becomes dirty, apart from what a later transfer is still bringing.
- If `write_from` gives the value that the array has, at a position that isn't dirty for that mirror,
  nothing changes. So a position that's under way stays so.
- The package may draw a random stamp for each mirror, and needs no other access.
- Values are equal when `==` says so, floats too.
- `add_mirror`, `plan`, `write_from` and `record_reading` panic once 2^56 numbers have been used, so a
  `must not panic` program can't use the package.
