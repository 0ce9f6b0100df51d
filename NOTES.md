# Notes

## Open questions about the spec
None.

## Rules that must always hold
1. Each withdrawal and each tributary enters a balance exactly once, in whole liters, however often
   and in whatever order the messages arrive.
2. A loss is flagged when, and only when, it exceeds the combined tolerances of the gauges that
   measured it. So a stretch that lost no water is never accused.
3. Water is compared with itself: an upstream reading is shifted by its whole travel time.
4. When a gauge is silent, any discrepancy belongs to the whole stretch spanning it. A missing
   reading is never taken for zero, or guessed.
5. A late reading revises the balances that it belongs to. Once the network has recovered, the
   balances are those that a perfect network would have given. A gauge that can reach the readings
   again, directly or through its neighbor, catches up within a number of hours that doesn't grow
   with the outage's length or the number of gaps in those readings.
6. A gauge uses only its own description, its own meter and the messages that reach it.
7. If any hour of a release has a balance from the dam to a gauge that's a loss, the gauge's row or
   the line under it says "LOSS", and that's never a false alarm.
8. Each hour of a release is counted at most once at a gauge: in its row, as an hour with no reading
   of its own, or as still on its way.
9. Every liter that a buyer ordered is counted exactly once: lost, arrived, unchecked or on its way.
   None of those is negative.
10. A buyer bears only flagged losses that their water rode through. No loss is shared out twice,
    buyers together never bear more than it, and no figure depends on whose order was written first.
11. With `--losses`, every flagged hour is counted exactly once, and the lines add up to the total.
    Each hour of a stretch, from its longest travel time on, is either held by a balance or counted
    under "Not checked", and never both.
12. The radios change none of a buyer's figures, and nothing that `--losses` prints.

## Other rules
### The river
- Rivers join but don't fork: a gauge flows into at most one other.
- Before hour 0 the river is steady, with just the lines that name no hours.
- A withdrawal or a leak is timed by the hour in which its water would have passed the gauge below
  it. Withdrawals are declared before the run, and are exact. Two equal lines are two withdrawals.
- A river is refused if withdrawals, orders and leaks would take more than it holds in any hour.
- Liters in a file go up to 2^56, and hours to 2^32 - 1.
- A name can't contain a control character, a line separator or a mark that turns text around.

### The gauges
- Gauges start with no map. Each passes its own description downstream, learns of one more station
  an hour, and may radio any gauge that it has learned of. A station whose description never arrived
  can't be bridged, so a radio that's off for the whole run leaves both its stretches "unknown".
- A silent headwater can't be bridged. The stretch below it is "unknown" for those hours.
- Each silent gauge in a row is waited for in turn, for the whole `patience`. Each failed meter in a
  row delays the balance that spans it by an hour, even on a perfect network. Beyond the fifth it
  takes longer, if the nearest gauge that answers can't pass the reading on. If the run ends during
  either wait, those hours stay "unknown".
- A gauge's postings are printed even while its radio is off.

### The balances
- Too much water is flagged as a gain, by the same rule as a loss.
- What's expected can be negative, if a withdrawal is fed by an undeclared gain.
- Tolerances add in full, over gauges and over hours. So a steady leak within the hourly tolerance
  may never be flagged, and a flag on a bridged stretch can go when a late reading splits it.
- If the run ends before a stretch's first balance, the final balances and "Not checked" list the
  stretch as "unknown".
- Two gauges may post stretches that overlap, and so show the same loss. So the final balances have
  no total for the whole river. Only `--losses` has one, since its balances never overlap.

### Releases, orders and `--losses`
- All three go by every logbook, collected after the run. So they can name a stretch or a loss that
  the final balances, which depend on the radios, don't.
- A release's row is judged by its total. It says so when some of its hours have no balance and are
  left out.
- The lines under that row come in README.md's order. A row that says "LOSS" gets no line "judged
  hour by hour", and hours of gain get none. "Still on its way" also follows "gets it after the
  run", and names the hours in which the water arrives. The other two run from the first hour that
  they count to the last, and say how many they count if they skip some.
- An order gets a statement in place of a release's report.
- An hour of an order bears its share of each loss that it rides, even if it ends up unchecked or on
  its way. Each hour of each order is rounded down by itself, even if one buyer has several orders.
- If the buyer's gauge has no reading, and no gauge further down measures that water during the run,
  it's unchecked.
- An hour with nothing left of it still counts as an hour, so a statement's line can say "0 L".
- Buyers are the same only if their names are spelled exactly alike. A buyer may have a gauge's name.
- With `--losses`, one gauge's lines that miss the same liters go by their first hours.
