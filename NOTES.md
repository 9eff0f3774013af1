# Notes

## Open questions about the spec
- **Is a position dirty while its transfer is under way?** Here it isn't: it has a third status,
  `under_way`, and the next plan doesn't send it again unless it's written again or the transfer
  fails. The mirror isn't up to date until the transfer is acknowledged.
- **In what order do overlapping transfers reach a mirror?** A position that's written while it's
  under way goes into the next plan, so two transfers can carry different values for it. The package
  takes the older one to have arrived first, unless it's reported on last, and then the position
  becomes dirty again. So if a link swaps them and the caller reports in the order of sending, the
  mirror is called up to date while it has the older value. The other way is to send such a position
  once more in any case, which is safe on any link, but a waste on one that keeps its order.
- **What has a failed transfer done to the mirror?** The package assumes the worst, that it may have
  garbled its whole range. So the clean gaps that it bridged become dirty too.
- **May the package use random numbers?** Two arrays that were built alike are equal values, so only
  something from outside can tell their tickets apart. `add_mirror` draws a 63-bit stamp, and a
  program has to grant `Random.below` for that. The other way is to have callers name each array,
  which needs no grant, but fails silently when two get the same name.
- **Which floats are equal?** Here it's whatever `==` says. So writing -0.0 over 0.0 is dropped, and
  a NaN that's written in every frame is sent in every frame. The other way is to have callers pass
  a comparison. Today they can store the bits, or a record with its own `equals`.
- **Should a `must not panic` program be able to use the package?** It can't, because `add_mirror`
  and `plan` panic once 2^56 numbers have been used. The other way is a fourth problem for them to
  fail with, which would be `add_mirror`'s only one, for a limit that's centuries away.

## Rules that must always hold
1. A mirror that's called up to date holds exactly what the array holds.
2. A plan covers every dirty position, with transfers that don't overlap, leave the array or exceed
   the maximum length.
3. No other set of transfers covers them for less, and a clean gap is bridged only when that pays.
4. A write made after a transfer was planned stays dirty when that transfer is acknowledged.
5. What a failed transfer carried is sent again, even if an older one is acknowledged afterward.
6. Writing an equal value dirties nothing.
7. Planning for one mirror, or reporting on its transfers, never changes what another is owed.
8. An array refuses another array's mirror ids and tickets.
9. A mirror keeps the costs that it was added with.
10. Once nothing is under way, one plan that arrives whole brings a mirror up to date.
11. A program that uses the package can be released.
12. A mirror belongs to one array alone. No program can take an array back to before a transfer was
    planned, or get a ticket for its mirror from anywhere else.
13. A price is exactly the cost of the plan that would be made at that moment, and asking for it
    changes nothing.

## Other rules
- A long run is cut into full transfers, with the remainder last.
- A value that's changed and then changed back is still dirty.
