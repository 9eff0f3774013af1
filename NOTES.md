# Notes

## Rules that must always hold

### What a mirror is owed
1. A mirror that's called up to date holds exactly what the array holds, with any mix of plans,
   apart from a change of the device's own that no write from it or reading has taken yet. That takes
   for granted the caller's duties in README.md, and that no transfer arrives twice.
2. Writing an equal value dirties nothing.
3. A write made after a transfer was planned stays dirty when that transfer is acknowledged. If it
   came from that mirror, even by a reading, and the transfer may have overwritten it, it becomes
   dirty when that transfer is reported on.
4. What a failed transfer carried is sent again, even if an older one is acknowledged afterward, unless
   the device's own value for it is passed to `write_from` after the failure is reported.
5. Planning for one mirror, or reporting on its transfers, never changes what another is owed.
6. Once nothing is under way, one plan that leaves nothing and arrives whole brings a mirror up to
   date.

### Plans
7. A plan covers the positions that it takes, with transfers that don't overlap, leave the array or
   exceed the maximum length. No other transfers cover them for less, at the costs that the mirror was
   added with, and a clean gap is bridged only when that pays.
8. A plan takes every dirty position, or with a budget as many from the front of the line as can be
   covered within it. It skips none, and never costs more than its budget. While anything is dirty, it
   takes something or is refused, so a link never stalls in silence.
9. Only a mirror's own plans move its resume point: to the first position in line that was left, or
   to 0 if none was.
10. No dirty position waits for ever, whatever is written or fails meanwhile: the plans that pass it
    over never send any position twice between them. A write of it from that mirror ends the wait,
    and a reading doesn't.
11. A price is exactly the cost of the plan without a budget that would be made at that moment, and
    asking for it changes nothing.

### Values from a device
12. A write from a mirror is owed to every other mirror, like any write. It dirties nothing for its own
    mirror, leaves none of its positions dirty there even if their values are equal, and issues no
    ticket.
13. A reading is a write from its mirror, and is refused like one, but it skips each position that's
    dirty or under way there. So it never replaces or cancels a value that's still owed to the device.
    If the device never changes by itself, and all that has reached it is reported on first, a reading
    changes nothing, NaNs apart.

### The package
14. A mirror belongs to one array alone, and every other array refuses its id and its tickets. No
    program can take an array back to before a transfer was planned, or get a ticket for its mirror
    from anywhere else.
15. Apart from scanning one bit for each position, a plan with a budget takes time in proportion to
    what the budget could pay for, however much is dirty. A reading takes time in proportion to its
    values.
16. A program that uses the package can be released.

## Other rules
- A value that's changed and then changed back is still dirty.
- If `write_from` gives the value that the array has, at a position that isn't dirty for that mirror,
  nothing changes. So a position that's under way stays so.
