# Notes

## Open questions about the spec
None.

## Rules that must always hold
1. Each withdrawal and each tributary enters a balance exactly once, in whole liters, however often
   and in whatever order the messages arrive.
2. A loss is flagged when, and only when, it exceeds the combined tolerances of the gauges that
   measured it. So a stretch that lost no water is never accused.
3. Water is compared with itself: an upstream reading is shifted by its whole travel time.
4. When a gauge is silent, any discrepancy belongs to the whole stretch spanning it. A missing
   reading is never taken for zero, or guessed.
5. A late reading revises the balances that it belongs to. Once the network has recovered, the
   balances are those that a perfect network would have given.
6. A gauge uses only its own description, its own meter and the messages that reach it.
7. If any hour of a release has a balance from the dam to a gauge that's a loss, the gauge's row or
   the line under it says "LOSS", and that's never a false alarm.
8. Each hour of a release is counted at most once at a gauge: in its row, as an hour with no reading
   of its own, or as still on its way.
9. Every liter that a buyer ordered is counted exactly once: lost, arrived, unchecked or on its way.
   None of those is negative.
10. A buyer bears only flagged losses that their water rode through. No loss is shared out twice,
    and buyers together never bear more than it.
11. A buyer's figures don't depend on the radios, or on whose order was written first.
12. The list of losses counts every flagged hour exactly once, and its lines add up to its total.
13. The list of losses doesn't depend on the radios.
14. A gauge that can reach the readings again, directly or through its neighbor, catches up within a
    number of hours that doesn't grow with the outage's length or the number of gaps in those
    readings.
15. With `--losses`, each hour of a stretch, from its longest travel time on, is either held by a
    balance or counted under "Not checked", and never both. The radios don't change which.

## Other rules
- Gauges start with no map. Each passes its own description downstream, learns of one more station
  an hour, and may radio any gauge that it has learned of. A station whose description never arrived
  can't be bridged, so a radio that's off for the whole run leaves both its stretches "unknown".
- Too much water is flagged as a gain, by the same rule as a loss.
- Two gauges may post stretches that overlap, and so show the same loss. So the final balances have
  no total for the whole river. Only `--losses` has one, since its balances never overlap.
- A withdrawal or a leak is timed by the hour in which its water would have passed the gauge below
  it. Withdrawals are declared before the run, and are exact. Two equal lines are two withdrawals.
- Tolerances add in full, over gauges and over hours. So a steady leak within the hourly tolerance
  may never be flagged, and a flag on a bridged stretch can go when a late reading splits it.
- A silent headwater can't be bridged. The stretch below it is "unknown" for those hours.
- A stretch's first balance is for the hour equal to its longest travel time from a neighbor. If the
  run ends before that, the final balances list the stretch as "unknown".
- A gauge's postings are printed even while its radio is off.
- Each silent gauge in a row is waited for in turn, for the whole `patience`. If the run ends first,
  those hours stay "unknown", and a longer `linger` bridges them.
- Each failed meter in a row delays the balance that spans it by an hour, even on a perfect network.
  Beyond the fifth it takes longer, if the nearest gauge that answers can't pass the reading on. So
  with more of them than `patience` and `linger` together, a run's last hours stay "unknown".
- A release's figures come from every logbook, collected after the run. So they can place a loss
  where the final balances say "unknown".
- A release's row is about the whole river in its hours, and is judged by its total. It says so when
  some of its hours have no balance and are left out.
- Up to three lines follow a gauge's row, in this order:
  1. Under "balanced" or "GAIN", the sum of just the hours that are a loss when judged alone. A row
     that says "LOSS" gets no such line, and hours of gain get none.
  2. What the gauge should get in just the hours that lack nothing but its own reading.
  3. The release's own liters for the hours of its heading that reach the gauge after the run, with
     no other water added and nothing taken off. This also follows "gets it after the run".
- Lines 1 and 2 run from the first hour that they count to the last, and say how many they count if
  they skip some. Line 3 names the hours in which the water arrives.
- An order is a withdrawal above the buyer's gauge, and a release that's earlier by the whole travel
  time. It gets a statement in place of a release's report. Its pump takes the whole order whatever
  was lost, so an order can make a river run dry.
- Losses are shared by the hourly balances of every logbook, collected after the run. So a statement
  can name a stretch or a loss that the final balances, which depend on the radios, don't.
- An hour of an order bears its share of each loss that it rides, even if it ends up unchecked or on
  its way. Each hour of each order is rounded down by itself, even if one buyer has several orders.
- If the buyer's gauge has no reading, the order bears a share of the whole stretch spanning it, even
  of a leak below the pump. If no gauge further down measures that water during the run, it's
  unchecked.
- An hour with nothing left of it still counts as an hour, so a statement's line can say "0 L".
- Buyers are the same only if their names are spelled exactly alike. A buyer may have a gauge's name.
  As in a gauge's name, line separators and marks that turn text around count as control characters.
- `--losses` goes by the same hourly balances as the statements, each judged alone. So its figures
  can differ from the final balances'.
- Its lines that miss the same liters go by their bottom gauges' order in the file, and one gauge's
  by their first hours.
- Reports on 300 gauges below one dam needn't be faster than README.md says they are.
- What's expected can be negative, if a withdrawal is fed by an undeclared gain.
- Rivers join but don't fork: a gauge flows into at most one other.
- A river is refused if withdrawals and leaks would take more than it holds in any hour.
- Before hour 0 the river is steady, with just the lines that name no hours.
- Liters in a file go up to 2^56, and hours to 2^32 - 1.
