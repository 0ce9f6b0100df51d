# Notes

## Open questions about the spec
- **How does a gauge bridge over a station that says nothing at all?** It starts out knowing only
  its upstream neighbors, so it can't know what lies above them. Here each gauge passes its own
  description downstream, and a gauge may radio any gauge that it has learned of in that way. A
  station whose description never got out can't be bridged, and those hours get no balance.
- **Is too much water "unaccounted for" too?** Here it is. It's flagged as a gain, by the same rule
  as a loss.

## Rules that must always hold
1. Each withdrawal and each tributary enters a balance exactly once, in whole liters, however often
   and in whatever order the messages arrive.
2. A loss is flagged when, and only when, it exceeds the combined tolerances of the gauges that
   measured it. So a stretch that lost no water is never accused.
3. Water is compared with itself: an upstream reading is shifted by its whole travel time.
4. When a gauge is silent, any discrepancy belongs to the whole stretch spanning it. A missing
   reading is never taken for zero, or guessed.
5. A late reading revises the balances that it belongs to. Once the network has recovered, the
   balances are those that a perfect network would have given.
6. A gauge uses only its own description, its own meter and the messages that reach it.
