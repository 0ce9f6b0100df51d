# Where the Water Went

Simulated river gauges pass their readings downstream over a bad radio network. Each one balances
the stretch above it, hour by hour: what came in, shifted by its travel time, less the declared
withdrawals, against what it measured. It bridges over silent gauges, and revises a balance when a
late reading arrives. The command prints those balances, how much should reach each gauge below a
release, and what became of each buyer's order.

    stet build                                # writes tmp/main
    tmp/main                                  # runs the built-in demo
    tmp/main rivers/demo.river --seed 7       # other meter errors, other lost messages
    tmp/main rivers/demo.river --summary      # only the final balances, releases and statements
    tmp/main rivers/demo.river --losses       # only the flagged losses, and what wasn't checked

It exits with 1 for a mistake in the river, 2 for a bad option or a file that can't be read, and 3
if output was lost. A loss doesn't change the exit code.

## Reading the output
In the demo, somebody pumps above Mill while its radio is down. These rows follow one hour of it.
`now` is when a row was posted, `hour` is the hour that it's about, and volumes are in liters.

     now hour    inflow withdrawn  expected  measured   missing tolerance  verdict   stretch
       8    6   190,390    13,000   177,390   167,874     9,516     1,300  LOSS      Dam + Alder > Weir, spanning Mill
      10    6   173,426     5,000   168,426   167,874       552     1,200  balanced  Mill > Weir (revised)
      11    5   190,390     8,000   182,390   173,426     8,964     1,300  LOSS      Dam + Alder > Mill (revised)

Weir first blames the whole stretch from the dam. When Mill is back, Weir's own stretch is cleared,
and the loss is placed above Mill. After the table come the final balances, and each release:

    Release of 60,000 L an hour from Dam, hours 2-4
      hours 4-6       LOSS      Mill should get 546,573 ± 2,100 L in all, and is 27,101 ± 3,900 L short
      hours 5-7       LOSS      Weir should get 531,573 ± 2,100 L in all, and is 27,536 ± 3,900 L short
      hours 7-9       LOSS      Ferry should get 495,573 ± 2,100 L in all, and is 27,997 ± 4,200 L short

"In all" is the whole river in those hours: the release, the ordinary flow and the tributaries, less
the declared withdrawals. Up to three lines under a gauge's row give what it leaves out, as here for
another river:

      hour 20         LOSS      Farm is 5,074 ± 200 L short, judged hour by hour
      hours 25-26     unknown   Farm should get 240,034 ± 200 L in all, and has no reading of its own
      hour 41         unknown   20,000 L of the release is still on its way to Farm

- "Judged hour by hour" is a loss that the row's total hides.
- "No reading of its own" is what should have come while the gauge's meter was off.
- "Still on its way" left the dam during the run, and arrives after it. It's the release alone.

Water that leaves the dam after the run isn't reported. A release's heading stops at the run's last
hour, and one that only begins later isn't listed.

Each order then gets a statement, in the order of the file, and each buyer a sum of theirs:

    Order of 500 L an hour for Ann, from Dam to Farm, leaving in hours 1-5
      hours 3-4       LOSS      Dam > Mill: Ann bears 200 of 600 L
      hours 4-6       arrived   1,300 L
      hour 7          unknown   500 L is unchecked
      hour 8          unknown   500 L is still on its way

    Buyers
      Ann: 2,500 L ordered, 200 lost, 1,300 arrived, 500 unchecked, 500 on its way

The pump takes the whole order, and losses are settled on paper. They go by the hourly balances of
every logbook, collected after the run, which bridge only the gauges that have no reading.

- Each hour of an order rides every stretch from its dam through the one that holds its pump. If the
  buyer's gauge has no reading, that's the whole stretch spanning it.
- In a balance that's a loss, it bears *missing × what's left of it ÷ inflow*, rounded down, and
  shrinks by that much. If what's left of all the orders there exceeds the inflow, that sum is the
  divisor. The river bears the rest, and a gain gives nothing back.
- What's left is "on its way" if it reaches the buyer's gauge after the run. Otherwise it's
  "unchecked" if any part of its ride has no balance, and otherwise it has "arrived".
- A "LOSS" line gives the hours of its balances, and the other lines those at the buyer's gauge.

`--losses` prints a list in place of all that, with or without `--summary`. Here it is for the demo:

    Losses, worst first
      hours 4-6       LOSS      Dam + Alder > Mill: 27,101 ± 3,900 L short
      hour 10         LOSS      Weir > Ferry: 3,605 ± 1,300 L short
      hour 11         LOSS      Mill > Ferry, spanning Weir: 3,574 ± 1,300 L short
    Flagged in all: 34,280 ± 6,500 L short

It goes by the same hourly balances as the statements. A line adds up the hours in which its stretch
says "LOSS", and a gain takes nothing off. It runs from the first of them to the last, and says how
many it counts if it skips some. A loss across a gauge with no reading is listed for the whole
stretch spanning it, so a gauge can end several lines. Ties go by the order of the gauges in the
file. If no hour is a loss, the output is "No loss was flagged".

Either is followed by the stretches in which a loss could have gone unseen, if there are any:

    Not checked
      hours 4-6       unknown   Creek + Dam > Mill (in 2 of these hours)
      from hour 8     unknown   Farm > Sea: the run ends before its first balance

An hour of a stretch is unchecked if no balance holds it: neither its gauge's, nor one further down
that spans that gauge. The hours count from the stretch's longest travel time from a neighbor. Each
stretch gets at most one line, in the order of the file.

## River files
[rivers/demo.river](rivers/demo.river) is one to start from. Numbers are whole, volumes are liters
an hour, and `#` begins a comment. Declare a gauge before any line that names it. A line marked †
may end with `hours 4-6`, `hours 4` or `hours 4-`, and otherwise applies at all times.

| Line | Meaning |
|-|-|
| `hours 12` | The gauges take readings in hours 0 to 11. Required. |
| `gauge Dam tolerance 500` | A headwater gauge, whose readings are off by at most 500 liters. |
| `gauge Mill tolerance 600 from Dam 2 from Alder 1` | A gauge 2 hours below Dam, and 1 below Alder. |
| `flow Dam 100000` † | Water enters just above a gauge. Below a headwater, that's an undeclared gain. |
| `release Dam 60000` † | Extra water at a headwater, which is followed downstream. |
| `withdraw Mill 8000` † | A declared withdrawal from the stretch above Mill. |
| `leak Mill 9000` † | The same, but no gauge is told. |
| `order Ann 500 from Dam to Mill hours 4-8` | Ann pumps this above Mill, and the headwater Dam lets it out earlier by the travel time, but not before hour 0. The hours are required, in any of the three forms. |
| `meter-off Weir` † | The gauge takes no readings, but its radio works. |
| `radio-off Mill` † | The gauge takes readings, but can't send or receive. |
| `cut Mill Weir` † | These two gauges can't reach each other. |
| `drop 10%`, `repeat 10%` | The chance that a message is lost, or comes twice. 0% by default. |
| `delay 3` | Each message takes up to 3 hours. 0 by default. |
| `patience 2` | The hours that a gauge waits for a reading before it bridges. 2 by default. |
| `linger 24` | The extra hours that the run waits at its end for late readings. 24 by default. |

## How the gauges work
Each hour, a gauge logs its reading as a range, and asks its upstream neighbors for the readings and
the descriptions of stations that it lacks. If a neighbor has a gap or doesn't answer, it asks for
the readings above that one too, from the first hour that needs them. It asks both through the
neighbor and directly, as it does for a description. Beyond five failed meters in a row, it first
asks just the nearest gauge that answers. If that fails it asks directly too, and then through one
more gauge each hour. A gauge that passes readings on sends all that could bridge its own gaps in
one reply, however many pieces they're in.

A balance is always worked out afresh from the logbooks, so no message can count twice. The rules
are in src/gauge.stet, src/upstream.stet and src/balance.stet.

## What's proved, and what's tested
The proofs are about the figures before they're printed, and cover any call that doesn't panic. A
gauge's *logbook* is its own readings, and its *ledger* is the latest that it posted for each hour.
Its *description* gives its tolerance, upstream neighbors, travel times and declared withdrawals.

No flag doesn't mean that nothing was lost. Nothing is proved of the water in an hour that has no
balance, and what "really went missing" is a stretch's leaks less its undeclared gains, so a gain
can hide a leak.

**Every hourly balance,** going by the readings and descriptions that its gauge holds:
- It counts each withdrawal and each tributary of the stretch exactly once, shifted by its travel
  time, across any number of silent gauges. There's a balance exactly when the gauge has a reading
  of its own and every branch above it leads to one.
- It starts at the nearest gauges on each branch that were heard from for that water, and it
  spans exactly the silent ones between. No tributary is left out, no gauge from elsewhere is named,
  and the figures come from the named gauges alone. With no balance, it names just the neighbors
  that couldn't be bridged, or says that its own meter gave nothing.
- A loss or a gain is flagged exactly when it exceeds the combined tolerances.
- If the meters keep within their tolerances, the water that really went missing from the whole
  stretch is within the range given. So a flag is never a false alarm, and a loss of more than twice
  the combined tolerances is always flagged.
- What a gauge posts is worked out from all that it holds at that moment, and its ledger never
  changes without a posting. From a stretch's first balance on, each hour is posted at most
  `patience` hours late. That it's posted sooner when it can be, and that a late reading revises it,
  is only tested.

**The final balances,** going by a gauge's ledger:
- Each hour of the ledger is in exactly one row, and every hour of a row has that row's stretch and
  verdict. So a loss across a silent gauge is never added to a shorter stretch.
- A row's volumes and tolerances are the sums of its hours'. That like hours are joined into as few
  rows as possible is only tested.

**A release,** going by the gauges' logbooks and the hours in which it reaches each gauge:
- It's followed through every gauge below its dam, by whichever tributary, to the river's mouth. The
  travel times add up, and each gauge's figures reach back to the dam in the hour the water left it.
- A gauge's total counts each of those hours that has a balance once, and no other.
- If the meters keep within their tolerances, what would have arrived had nothing gone missing is
  within the "should get" range, and what really went missing is within the other. The total's
  verdict is never a false alarm, and flags any loss of more than twice the combined tolerances.
- If the total isn't a loss, "judged hour by hour" sums exactly those of its hours that are a loss
  by themselves. With such meters, each of them really lost water, what they lost is within the
  range given, and they include any that lost more than twice its own combined tolerances.
- "No reading of its own" sums exactly the hours that lack nothing but the gauge's reading.
  With such meters, what would have arrived had nothing gone missing is within its range.
- "Still on its way" has exactly the hours of arrival that come after the run, and the release's
  liters for each. No hour counts twice among the total, "no reading" and "still on its way".
- Putting these together is only tested: which releases get rows, the hours in which they reach each
  gauge, and how the lines are printed, with their first and last hours.

**An order,** going by the gauges' logbooks, its hours at the dam and its travel times:
- Each hour rides the stretches and bears the shares that "Reading the output" describes. So it
  bears nothing of a balance that isn't a loss, or that it didn't ride.
- What's left of each hour is in just the right one of "arrived", "unchecked" and "on its way". Those
  and "lost" add up to what was ordered. In a buyer's line, the four add up to its "ordered".
- Each "LOSS" line sums the shares and the missing liters of exactly the hours in which the order
  rode a loss of that stretch. Every line has its true first hour, last hour and count of hours.
- If no reading is negative, as none of the simulated meters' is, then none of an order's four
  figures is, and all the orders together never bear more of a balance than it misses.
- No share depends on the order in which the orders are taken.
- Only tested: working out an order's hours and travel times from the file; that each stretch where
  it rode a loss is listed once, even if the share is 0; the order of the lines; and that each
  figure in a buyer's line is the sum of that buyer's statements.

**The list of losses,** going by the gauges' logbooks:
- A stretch has exactly one line if any of its hourly balances is a loss, and otherwise none.
- A line sums the missing liters and the tolerances of exactly those hours, and has their true first
  hour, last hour and count.
- "Flagged in all" is the sum of the lines, and also of every flagged hour of every gauge.
- The lines go by missing liters, most first, and ties by their bottom gauges.
- If the meters keep within their tolerances, a line's stretch really lost water in each hour that
  it counts, and what it lost in them is within the range given.
- From a stretch's longest travel time on, its unchecked hours are exactly those that no balance
  holds.
- Only tested: the order of one gauge's lines that tie, turning the unchecked hours into lines, and
  that `--losses` takes the same readings as a full run.

For both orders and the list of losses, it's only tested that the radios change nothing, and that
the same lost water is never counted at two gauges.

**Also proved:**
- A river file that's accepted has no fork. So, given true descriptions, no gauge counts twice in
  one balance.
- The simulated meters keep within their tolerances, and give a reading unless they're off.
- No message changes a gauge's own readings or description.
- Adding readings to a copy of a logbook never changes or repeats one that's already there.

**Only tested:** that the right readings and descriptions reach a gauge, that its copies skip no
hour that it could use, that a recovered network gives a perfect one's balances, the simulated
network and true flows, the rest of reading a file, and all that's printed. Generated rivers and
faults are compared, hour by hour, with a model that sees everything, and with the same river on a
perfect network. They're also run through the command as files, and each journal row, final balance
and line of a release is compared with a model's. Generated orders are compared with the two lines
that they stand for, and their statements with a model's, as is the list of losses. That a gauge
catches up in a time that doesn't grow with the outage or the gaps is only tested too: on generated
rivers of up to 8 gauges, it gets two days after an outage of nearly two weeks.

A year of a 100-gauge river takes about 2 seconds and 400 MB, and 1.2 GB if every radio is off for
2,000 hours of it. A release costs at least the square of the gauges below its dam: one that lasts
all year adds 2 seconds with 100 gauges, and 26 with 300. With 100 gauges, 1,000 week-long orders
add 1 or 2 seconds and 100 MB, and 1,000 year-long ones add about 30 seconds and 250 MB.
`--losses` sends no messages, so a year of 100 gauges takes about a second or less and 250 MB.

Many lines cost little: that year takes 2 seconds with a `radio-off` line for each night and gauge,
and 4 with a release and a `withdraw` line for each hour and gauge. Meters that are off in a row
cost the square of their number. It takes 5 seconds with all of them off for 90 days, 7 with 50 off
all year, and 23 with 98.

**Checked as it runs,** and a panic if it fails: that no sum overflows, and that a station's
neighbors come before it.

Most claims are on the functions that they're about. Those about the real water and about blame are
in src/conservation.stet, src/release_truth.stet, src/ranking_truth.stet, src/blame.stet and
src/counted_once.stet. The rules for sharing losses are in src/sharing_rules.stet, and what follows
for buyers is in src/fair_shares.stet.
