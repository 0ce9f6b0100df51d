# Notes

## Open questions about the spec
- **How does a gauge bridge over a station that says nothing at all?** It starts out knowing only
  its upstream neighbors, so it can't know what lies above them. Here each gauge passes its own
  description downstream, and a gauge may radio any gauge that it has learned of in that way. A
  gauge learns of one more station an hour, and can't bridge one whose description never reached it.
  Those hours get no balance. So a radio that's off for the whole run leaves the stretches above and
  below it "unknown". The alternative is to give every gauge a map of the river at the start.
- **Is too much water "unaccounted for" too?** Here it is. It's flagged as a gain, by the same rule
  as a loss.
- **May a release's figures use readings that never got through?** Here they're made after the run
  from every gauge's logbook. So they can place a loss above a gauge whose radio never worked, while
  the final balances say "unknown". The alternative is to use only what the trader's gauge heard.
- **What should a trader be told to expect?** Here it's the whole river in the release's hours, and
  not the release's own share. Only hours with a balance count, so a gauge whose own meter is off
  gets no figure, though the gauges above could give one. A release is cut off at the end of the
  run, and one that only begins after it isn't listed. The alternative is a forecast for all of it.
- **Should one bad hour flag a release?** Here its row is judged by its total. So it can say
  "balanced" when the final balances flag one of its hours, if another hour gained water or the
  other hours' tolerances cover the loss. The alternative is to name the flagged hours in the row.
- **May two stretches show the same loss?** If a gauge works but the one below doesn't hear from it,
  both post balances, and their stretches overlap. So there's no total for the whole river. The
  alternative is to have the final balances keep only the shorter stretches where they exist.

## Rules that must always hold
1. Each withdrawal and each tributary enters a balance exactly once, in whole liters, however often
   and in whatever order the messages arrive.
2. A loss is flagged when, and only when, it exceeds the combined tolerances of the gauges that
   measured it. So a stretch that lost no water is never accused.
3. Water is compared with itself: an upstream reading is shifted by its whole travel time.
4. When a gauge is silent, any discrepancy belongs to the whole stretch spanning it. A missing
   reading is never taken for zero, or guessed.
5. A late reading revises the balances that it belongs to. Once the network has recovered, the
   balances are those that a perfect network would have given.
6. A gauge uses only its own description, its own meter and the messages that reach it.

## Other rules
- A withdrawal or a leak is timed by the hour in which its water would have passed the gauge below
  it. Withdrawals are declared before the run, and are exact. Two equal lines are two withdrawals.
- Tolerances add in full, over gauges and over hours. So a steady leak within the hourly tolerance
  may never be flagged, and a flag on a bridged stretch can go when a late reading splits it.
- A silent headwater can't be bridged. The stretch below it is "unknown" for those hours.
- A stretch's first balance is for the hour equal to its longest travel time from a neighbor. If the
  run ends before that, the final balances list the stretch as "unknown".
- A gauge's postings are printed even while its radio is off.
- Each silent gauge in a row is waited for in turn, for the whole `patience`. If the run ends first,
  those hours stay "unknown", and a longer `linger` bridges them.
- A release's row says so when some of its hours have no balance and are left out.
- What's expected can be negative, if a withdrawal is fed by an undeclared gain.
- Rivers join but don't fork: a gauge flows into at most one other.
- A river is refused if withdrawals and leaks would take more than it holds in any hour.
- Before hour 0 the river is steady, with just the lines that name no hours.
- Liters in a file go up to 2^56, and hours to 2^32 - 1.
