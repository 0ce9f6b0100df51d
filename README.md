# Where the Water Went

This program finds the stretches of a made-up river where water goes missing. You describe the river
in a file, with its gauges, its pumps, its leaks and its radio faults. The program simulates the
gauges, which pass their readings downstream by radio, and prints each stretch's hourly balance: the
water that came in, less the declared withdrawals, against the water that came out. It also tells a
trader how much of a release should arrive, and a buyer what became of an order.

## A first run
Run `stet build`, which writes the program to tmp/main. This river has three gauges, an hour apart,
whose meters may each be off by 10 liters:

```
$ cat rivers/theft.river
# Somebody pumps 500 L above Mill in hour 2, while Mill's radio is off.
hours 4
patience 1
gauge Dam tolerance 10
gauge Mill tolerance 10 from Dam 1
gauge Farm tolerance 10 from Mill 1
flow Dam 2000
withdraw Mill 100
leak Mill 500 hours 2
radio-off Mill hours 2-4
```

```
$ tmp/main rivers/theft.river
 now hour    inflow withdrawn  expected  measured   missing tolerance  verdict   stretch
   1    1     2,004       100     1,904     1,904         0        20  balanced  Dam > Mill
   1    1     1,900         0     1,900     1,893         7        20  balanced  Mill > Farm
   2    2     1,998       100     1,898     1,398       500        20  LOSS      Dam > Mill
   2    2     1,904         0     1,904     1,908        -4        20  balanced  Mill > Farm
   4    3         -         -         -         -         -         -  unknown   Mill has no reading from Dam
   4    3     1,998       100     1,898     1,410       488        20  LOSS      Dam > Farm, spanning Mill
   5    3     1,991       100     1,891     1,909       -18        20  balanced  Dam > Mill (revised)
   5    3     1,398         0     1,398     1,410       -12        20  balanced  Mill > Farm (revised)

Final balances
  hour 1          balanced  Dam > Mill: 0 ± 20 L short
  hour 2          LOSS      Dam > Mill: 500 ± 20 L short
  hour 3          balanced  Dam > Mill: 18 ± 20 L over
  hours 1-3       balanced  Mill > Farm: 9 ± 60 L over

Messages: 22 sent, 0 repeated, 6 lost
```

The table is the *journal*, which has each balance as its gauge posts it. `now` is the hour in which
a row was posted, `hour` is the hour that it's about, and the volumes are in liters. A row says
"LOSS" only if more is missing than the meters' tolerances could explain.

Mill finds the theft in hour 2. That water reaches Farm in hour 3, but Farm can't hear Mill. After
an hour of patience it *bridges* Mill, by going back to Dam's reading, and blames the whole stretch.
When Mill's radio is back in hour 5, Farm revises that balance, and its own stretch is cleared. The
*final balances* give the last word on each hour, and add up like hours in a row.

The command is `tmp/main [FILE] [--seed N] [--summary] [--losses]`.
- With no file, it runs a built-in copy of [rivers/demo.river](rivers/demo.river).
- `--seed` chooses the meters' errors and the network's luck. It's 1 by default.
- `--summary` leaves out the journal.
- `--losses` prints only the flagged losses, worst first, and what wasn't checked.

It exits with 1 for a mistake in the river, 2 for a bad option or a file that can't be read, and 3
if output was lost. A loss doesn't change the exit code.

## River files
Numbers are whole, volumes are liters an hour, and `#` begins a comment. Declare a gauge before any
line that names it. A line marked † may end with `hours 4-6`, `hours 4` or `hours 4-`, and otherwise
applies at all times.

| Line | Meaning |
|-|-|
| `hours 12` | The gauges take readings in hours 0 to 11. Required. |
| `gauge Dam tolerance 500` | A headwater gauge, whose readings are off by at most 500 liters. |
| `gauge Mill tolerance 600 from Dam 2 from Alder 1` | A gauge 2 hours below Dam, and 1 below Alder. |
| `flow Dam 100000` † | Water enters just above a gauge. Below a headwater, that's an undeclared gain. |
| `release Dam 60000` † | Extra water at a headwater, which is followed downstream. |
| `withdraw Mill 8000` † | A declared withdrawal from the stretch above Mill. |
| `leak Mill 9000` † | The same, but no gauge is told. |
| `order Ann 500 from Dam to Mill hours 4-8` | Ann pumps this above Mill, and the headwater Dam lets it out earlier by the travel time, but not before hour 0. The hours are required, in any of the three forms. |
| `meter-off Weir` † | The gauge takes no readings, but its radio works. |
| `radio-off Mill` † | The gauge takes readings, but can't send or receive. |
| `cut Mill Weir` † | These two gauges can't reach each other. |
| `drop 10%`, `repeat 10%` | The chance that a message is lost, or comes twice. 0% by default. |
| `delay 3` | Each message takes up to 3 hours. 0 by default. |
| `patience 2` | The hours that a gauge waits for a reading before it bridges. 2 by default. |
| `linger 24` | The extra hours that the run waits at its end for late readings. 24 by default. |

## Releases and orders
In this river, the dam lets out extra water for five hours, and Ann has ordered some of her own:

```
$ cat rivers/trade.river
# A release and an order, with a theft on their way and a meter that fails.
hours 8
gauge Dam tolerance 50
gauge Mill tolerance 50 from Dam 1
gauge Farm tolerance 50 from Mill 2
flow Dam 1000
release Dam 1500 hours 1-5
order Ann 500 from Dam to Farm hours 4-8
leak Mill 300 hours 3
leak Farm 600 hours 6
meter-off Farm hours 7
```

```
$ tmp/main rivers/trade.river --summary
Final balances
  hours 1-2       balanced  Dam > Mill: 1 ± 200 L short
  hour 3          LOSS      Dam > Mill: 213 ± 100 L short
  hours 4-7       balanced  Dam > Mill: 100 ± 400 L short
  hours 2-5       balanced  Mill > Farm: 38 ± 400 L over
  hour 6          LOSS      Mill > Farm: 621 ± 100 L short
  hour 7          unknown   Farm has no reading of its own

Release of 1,500 L an hour from Dam, hours 1-5
  hours 2-6       balanced  Mill should get 15,034 ± 250 L in all, and is 371 ± 500 L short
  hour 3          LOSS      Mill is 213 ± 100 L short, judged hour by hour
  hours 4-7       LOSS      Farm should get 7,451 ± 150 L in all, and is 846 ± 300 L short (in 3 of these hours)
  hour 7          unknown   Farm should get 2,544 ± 50 L in all, and has no reading of its own
  hour 8          unknown   1,500 L of the release is still on its way to Farm

Order of 500 L an hour for Ann, from Dam to Farm, leaving in hours 1-5
  hour 3          LOSS      Dam > Mill: Ann bears 36 of 213 L
  hour 6          LOSS      Mill > Farm: Ann bears 102 of 621 L
  hours 4-6       arrived   1,362 L
  hour 7          unknown   500 L is unchecked
  hour 8          unknown   500 L is still on its way

Buyers
  Ann: 2,500 L ordered, 138 lost, 1,362 arrived, 500 unchecked, 500 on its way

Messages: 34 sent, 0 repeated, 0 lost
```

A release gets a row for each gauge below its dam. "In all" is the whole river in those hours: the
release, the ordinary flow and the tributaries, less the declared withdrawals. Up to three lines
under a gauge's row give what it leaves out:

- "Judged hour by hour" is a loss that the row's total hides.
- "No reading of its own" is what should have come while the gauge's meter was off.
- "Still on its way" left the dam during the run, and arrives after it. It's the release alone.

Water that leaves the dam after the run isn't reported. A release's heading stops at the run's last
hour, and one that only begins later isn't listed.

Each order then gets a statement, in the order of the file, and each buyer gets a sum of theirs.
The pump takes the whole order, and losses are settled on paper. They go by the hourly balances of
every logbook, collected after the run, which bridge only the gauges that have no reading.

- Each hour of an order rides every stretch from its dam through the one that holds its pump. If the
  buyer's gauge has no reading, that's the whole stretch spanning it.
- In a balance that's a loss, it bears *missing × what's left of it ÷ inflow*, rounded down, and
  shrinks by that much. If what's left of all the orders there exceeds the inflow, that sum is the
  divisor. The river bears the rest, and a gain gives nothing back.
- What's left is "on its way" if it reaches the buyer's gauge after the run. Otherwise it's
  "unchecked" if any part of its ride has no balance, and otherwise it has "arrived".
- A "LOSS" line gives the hours of its balances, and the other lines those at the buyer's gauge.

## Where to send an inspector
`--losses` prints a list in place of all that, with or without `--summary`:

```
$ tmp/main rivers/trade.river --losses
Losses, worst first
  hour 6          LOSS      Mill > Farm: 621 ± 100 L short
  hour 3          LOSS      Dam > Mill: 213 ± 100 L short
Flagged in all: 834 ± 200 L short

Not checked
  hour 7          unknown   Mill > Farm
```

It goes by the same hourly balances as the statements. A line adds up the hours in which its stretch
says "LOSS", and a gain takes nothing off. It runs from the first of them to the last, and says how
many it counts if it skips some. A loss across a gauge with no reading is listed for the whole
stretch spanning it, so a gauge can end several lines. Ties go by the order of the gauges in the
file. If no hour is a loss, the output is "No loss was flagged".

"Not checked" follows either one, if there are stretches in which a loss could have gone unseen.
An hour of a stretch is unchecked if no balance holds it: neither its gauge's, nor one further down
that spans that gauge. The hours count from the stretch's longest travel time from a neighbor. Each
stretch gets at most one line, in the order of the file.

## How the gauges work
A gauge starts with only its *description*, which gives its tolerance, its upstream neighbors, their
travel times and its declared withdrawals. Each hour, it writes its reading in its *logbook* as a
range, and asks its neighbors for the readings and descriptions that it lacks. Its *ledger* holds
the latest that it has posted for each hour.

If a neighbor has a gap or doesn't answer, the gauge asks for the readings above that one too, from
the first hour that needs them. It asks both through the neighbor and directly, as it does for a
description. Beyond five failed meters in a row, it first asks just the nearest gauge that answers.
If that fails it asks directly too, and then through one more gauge each hour. A gauge that passes
readings on sends all that could bridge its own gaps in one reply, however many pieces they're in.

A balance is always worked out afresh from the logbooks, so no message can count twice.

## Limits
These can hide a loss, or put it in the wrong place:
- The hours before a stretch's first balance aren't checked or listed. That balance is for the hour
  equal to the stretch's longest travel time from a neighbor.
- Below a long row of failed meters, a run's last hours may stay "unknown". They need a longer
  `linger`, and more so on a lossy network.
- An undeclared gain can hide a leak in the same stretch.
- `--losses` and buyers' shares count only flagged hours, so they understate a steady leak that's
  near the tolerances. A silent gauge can split one theft over two lines.
- A release's row leaves out the hours in which a tributary is silent, unless that can be bridged.
  So it can say "balanced" while the final balances flag a loss on the release's way.
- A buyer shares a loss of a whole bridged stretch, even if the leak is on another tributary or
  below the pump. Tiny orders round their shares down to nothing.
- A lone CR or U+2028 doesn't end a comment, so what follows it on that line is ignored.

These cost time or memory:
- A huge `hours` runs out of memory, and the program exits with 102.
- `linger` runs all its hours, even if no reading is late.
- A release costs at least the square of the number of gauges below its dam. One that lasts all year
  adds about 2 seconds with 100 gauges, and 26 with 300.
- Meters that are off in a row cost the square of their number.

A year of 100 gauges takes about 2 seconds and 400 MB, and the table gives some variations of it.
The times are rough, and can double on a slow or busy machine.

| With | It takes |
|-|-|
| `--losses`, which sends no messages | 1 second and 250 MB |
| `patience 0` and `drop 10%` | 20 seconds and over 2 GB |
| every radio off for 2,000 hours | 1.2 GB |
| a `radio-off` line for each night and gauge | 2 seconds |
| a release, and a `withdraw` line for each hour and gauge | 4 seconds |
| every meter off for 90 days | 5 seconds |
| 50 meters in a row off all year | 7 seconds |
| 98 meters in a row off all year | 23 seconds |
| 1,000 week-long orders | 1 or 2 seconds and 100 MB more |
| 1,000 year-long orders | 30 seconds and 250 MB more |

## What's proved, and what's only tested
In short, the arithmetic is proved, and the radios and the printing are only tested.

- It's proved that a balance counts each withdrawal and tributary once, names the whole stretch that
  it spans, and flags a loss exactly when that exceeds the tolerances. If the meters keep within
  their tolerances, a flag is never a false alarm.
- It's proved that the final balances, a release's rows and the list of losses add up the right
  hours, that every liter of an order is counted once, and that buyers never bear more than a loss.
- It's only tested that the right readings and descriptions reach a gauge, that it catches up after
  an outage, and that a recovered network gives a perfect one's balances. The simulated network, the
  true flows, most of reading a file and all that's printed are only tested too.

The proofs are about the figures before they're printed, and cover any call that doesn't panic. The
program checks as it runs that no sum overflows, and that a station's neighbors come before it, and
panics if not.

No flag doesn't mean that nothing was lost. Nothing is proved of the water in an hour that has no
balance, and what "really went missing" is a stretch's leaks less its undeclared gains, so a gain
can hide a leak.

### Every hourly balance
These proofs go by the readings and descriptions that the balance's gauge holds.
- It counts each withdrawal and each tributary of the stretch exactly once, shifted by its travel
  time, across any number of silent gauges. There's a balance exactly when the gauge has a reading
  of its own and every branch above it leads to one.
- It starts at the nearest gauges on each branch that were heard from for that water, and it
  spans exactly the silent ones between. No tributary is left out, no gauge from elsewhere is named,
  and the figures come from the named gauges alone. With no balance, it names just the neighbors
  that couldn't be bridged, or says that its own meter gave nothing.
- A loss or a gain is flagged exactly when it exceeds the combined tolerances.
- If the meters keep within their tolerances, the water that really went missing from the whole
  stretch is within the range given. So a flag is never a false alarm, and a loss of more than twice
  the combined tolerances is always flagged.
- What a gauge posts is worked out from all that it holds at that moment, and its ledger never
  changes without a posting. From a stretch's first balance on, each hour is posted at most
  `patience` hours late. That it's posted sooner when it can be, and that a late reading revises it,
  is only tested.

### The final balances
These proofs go by a gauge's ledger.
- Each hour of the ledger is in exactly one row, and every hour of a row has that row's stretch and
  verdict. So a loss across a silent gauge is never added to a shorter stretch.
- A row's volumes and tolerances are the sums of its hours'. That like hours are joined into as few
  rows as possible is only tested.

### A release
These proofs go by the gauges' logbooks, and the hours in which the release reaches each gauge.
- It's followed through every gauge below its dam, by whichever tributary, to the river's mouth. The
  travel times add up, and each gauge's figures reach back to the dam in the hour the water left it.
- A gauge's total counts each of those hours that has a balance once, and no other.
- If the meters keep within their tolerances, what would have arrived had nothing gone missing is
  within the "should get" range, and what really went missing is within the other. The total's
  verdict is never a false alarm, and flags any loss of more than twice the combined tolerances.
- If the total isn't a loss, "judged hour by hour" sums exactly those of its hours that are a loss
  by themselves. With such meters, each of them really lost water, what they lost is within the
  range given, and they include any that lost more than twice its own combined tolerances.
- "No reading of its own" sums exactly the hours that lack nothing but the gauge's reading.
  With such meters, what would have arrived had nothing gone missing is within its range.
- "Still on its way" has exactly the hours of arrival that come after the run, and the release's
  liters for each. No hour counts twice among the total, "no reading" and "still on its way".
- "Judged hour by hour" and "no reading" have their true first hour, last hour and count of hours.
- Putting these together is only tested: which releases get rows, the hours in which they reach each
  gauge, and how the lines are printed.

### An order
These proofs go by the gauges' logbooks, the order's hours at the dam and its travel times.
- Each hour rides the stretches and bears the shares that "Releases and orders" describes. So it
  bears nothing of a balance that isn't a loss, or that it didn't ride.
- What's left of each hour is in just the right one of "arrived", "unchecked" and "on its way". Those
  and "lost" add up to what was ordered. In a buyer's line, the four add up to its "ordered".
- Each "LOSS" line sums the shares and the missing liters of exactly the hours in which the order
  rode a loss of that stretch. Every line has its true first hour, last hour and count of hours.
- If no reading is negative, as none of the simulated meters' is, then none of an order's four
  figures is, and all the orders together never bear more of a balance than it misses.
- No share depends on the order in which the orders are taken.
- Working out an order's hours and travel times from the file is only tested, and so is the order of
  the lines. It's also only tested that each stretch where it rode a loss is listed once, even if
  the share is 0, and that each figure in a buyer's line is the sum of that buyer's statements.

### The list of losses
These proofs go by the gauges' logbooks.
- A stretch has exactly one line if any of its hourly balances is a loss, and otherwise none.
- A line sums the missing liters and the tolerances of exactly those hours, and has their true first
  hour, last hour and count.
- "Flagged in all" is the sum of the lines, and also of every flagged hour of every gauge.
- The lines go by missing liters, most first, and ties by their bottom gauges.
- If the meters keep within their tolerances, a line's stretch really lost water in each hour that
  it counts, and what it lost in them is within the range given.
- Of the hours from a stretch's longest travel time on, "Not checked" counts exactly those that no
  balance holds, and has the true first and last of them.
- It's only tested that one gauge's lines that tie go by their first hours, and that `--losses`
  takes the same readings as a full run.

For both orders and the list of losses, it's only tested that the radios change nothing, and that
the same lost water is never counted at two gauges.

### The river and the gauges
These are proved too.
- A river file that's accepted has no fork. So, given true descriptions, no gauge counts twice in
  one balance.
- The description that's made for a gauge has its site's tolerance, neighbors and withdrawals.
- The simulated meters keep within their tolerances, and give a reading unless they're off.
- No message changes a gauge's own readings or description.
- Adding readings to a copy of a logbook never changes or repeats one that's already there.

### How the rest is tested
Generated rivers and faults are compared, hour by hour, with a model that sees everything, and with
the same river on a perfect network. On those, a gauge's copies have to be true, and skip no hour
that it could use. They're also run through the command as files, and each journal row, final
balance and line of a release is compared with a model's. Generated orders are compared with the two
lines that they stand for, and their statements with a model's, as is the list of losses. On rivers
of up to 8 gauges, a gauge gets two days to catch up after an outage of nearly two weeks. The samples
on this page are tested too.

## Changing the program
A change has to pass `stet prove --thorough`, and then `stet test --thorough --scripts`. Most claims
are on the functions that they're about, and the rest are in the last column. These are all in src/:

| For | Start with | Its rules and proofs |
|-|-|-|
| The command and the made-up world | main, river_file, river, network, simulation | counted_once |
| What a gauge does, and who it asks for what | gauge, asking, leads | |
| An hourly balance | finding, upstream, balance | stretch_rules, balance_rules, conservation, blame |
| The journal and the final balances | journal, summary, periods | |
| Releases | releases, delivery, collected | release_truth |
| Orders | statements, sharing, borne_losses, outcome | sharing_rules, fair_shares |
| `--losses` | loss_list, ranking, unchecked | ranking_truth |

A module's tests are beside it, and main.tests and command_*.tests run the whole command. The slow
models are in model*.tests, and must never share code with what they check. The scripts in test/ run
the built program, mostly on the largest rivers.
