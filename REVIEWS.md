# Reviews

## 2027-01-08, a second review, at 713b82f
I looked where the review below didn't, and found no wrong figure and no panic. One theft goes
unflagged long after an outage, and one kind of river takes minutes. No code has changed since the
review below, so its bugs and questions still stand.

### Bugs, worst first
**1. Days after its radio is back, a gauge still posts "unknown", and misses a new theft.** Sea can
only reach its neighbor Farm, whose meter is off. Mill's meter reads every other hour.

    cat > relay.river <<END
    hours 720
    gauge Dam tolerance 0
    gauge Mill tolerance 0 from Dam 1
    gauge Farm tolerance 0 from Mill 1
    gauge Sea tolerance 0 from Farm 1
    flow Dam 1000
    cut Dam Sea
    cut Mill Sea
    meter-off Farm
    radio-off Sea hours 100-599
    leak Mill 500 hours 701
    END
    seq -f 'meter-off Mill hours %g' 1 2 719 >> relay.river
    tmp/main relay.river --summary

- Right: "hour 703 LOSS Dam > Sea, spanning Mill and Farm: 500 ± 0 L short", by rules 4 and 5 of
  NOTES.md. The two cuts stay, but README.md has a gauge ask through its neighbor, and that link is
  perfect for the last 146 hours. The row is printed if the `radio-off` line is taken out, and even
  if it's left in and Mill's meter is off altogether.
- Seen: no "LOSS" in the journal or the final balances. Every other hour from 391 to 719 says "Sea
  has no reading from Farm". That's 165 hours, and 60 of them are after the radio came back.
- `linger 400` brings the row back, and `--losses` finds the theft. But nothing says that the run
  ended too soon, and the wait that NOTES.md gives for two silent gauges is only 4 hours.

**2. Hourly withdrawals and one release take eight minutes.** This adds a year of hourly pump
records, 24 MB, to year.river from the review below:

    awk '1; END {
      for (i = 1; i < 100; i++) for (h = 0; h < 8760; h++)
        printf "withdraw G%d %d hours %d\n", i, 100 + h % 7, h
      print "release G0 5000"
    }' year.river > pumps.river
    tmp/main pumps.river --summary

- Right: seconds. README.md gives about 2 for a year of 100 gauges, and 2 more for a release that
  lasts all year. Without the withdrawals it takes 3.
- Seen: 461 and 500 seconds, in two runs, on 4 cores with up to three runs at once. Without the
  release it takes 29, and 15 with `--losses`. With 50 gauges and the release it takes 116.
- With a `withdraw` line a day at each gauge, the release takes the run from 3 seconds to 18. With
  an order a day at each, from 5 to 23.

### For the owner to decide
README.md or NOTES.md allows each of these, but they could hurt a user. Each adds lines to this:

    hours 8
    gauge Dam tolerance 0
    gauge Spring tolerance 0
    gauge Creek tolerance 0 from Spring 1
    gauge Mill tolerance 0 from Dam 1 from Creek 1
    gauge Farm tolerance 0 from Mill 1
    flow Dam 1000
    flow Spring 1000

1. **Should a release's report show every flagged loss on its way?** With `release Dam 1000 hours 1-3`,
   `meter-off Spring`, `meter-off Creek hours 2-3` and `leak Farm 900 hours 4-5`, the final balances
   flag 1,800 L at Mill > Farm while the release passes. But Farm's row under the release says
   "balanced", and "0 ± 0 L short (in 1 of these hours)", with no line under it.
2. **Should a buyer pay for a leak on another tributary?** With `meter-off Creek`, `leak Creek 900`
   and `order Ann 1000 from Dam to Farm hours 3-5`, Ann bears 900 of her 3,000 L, though her water
   is never in the creek, and every meter on her way works.
3. **Should splitting an order avoid its share?** Add `leak Mill 800`,
   `order Ann 300 from Dam to Farm hours 3`, and 100 such orders of 3 L for Bob. Both order 300 L in
   the same hour. Ann loses 92, and Bob none. The gain is under a liter for each order, hour and loss.
4. **Should a silent gauge move a theft down the list?** With `leak Farm 100 hours 4-7`,
   `meter-off Mill hours 5-6` and `leak Creek 300 hours 1`, `--losses` puts Creek's 300 L first, and
   Farm's 400 L below it, as two lines of 200. This is a cost of the open question in NOTES.md.
5. **Should a comment that holds a stray line break be refused?** If `# theft` ends with a lone CR or
   U+2028, a `leak Mill 500` after it is silently part of the comment, and no loss is flagged.
6. **Should a run too long for memory be refused?** `hours 4294967295` is allowed. With two gauges,
   I stopped it after 2 seconds, at 2 GB.

### What I tried
- 30,000 random rivers of up to 9 gauges that mix links cut for good, dead radios, passing outages
  and failing meters, with exact meters and `linger 500`. I checked each row of the journal: its
  missing liters, that it came on time, that just the revisions say "(revised)", and that none widens
  a stretch. No live gauge ended without a balance that it could get directly or by relay.
- Other shapes: a year of 99 tributaries at one gauge, a day of 5,000, a week of a tree of 4,095
  gauges, a month of 1,000 in a row, a century of 5, and `--losses` across 19,998 silent ones. Each
  took at most 6 seconds.
- Many releases, on a year of about 100 gauges: one an hour takes 5 seconds, a year-long one at each
  of 49 dams takes 31, and 1,000 week-long ones take 45.
- The smallest and largest seeds, bad and repeated options, and names in Chinese and Persian, or
  with combining accents, braces or `#`.

## 2027-01-08, at a7d90c3
I found no wrong figure and no panic. Two kinds of fault make a run take minutes.

### Bugs, worst first
Both add lines to this year of 100 gauges, which takes 1 second and 330 MB with `--summary`. Times
are from a 4-core machine, with up to three runs at once. `--losses` takes under a second on both.

    awk 'BEGIN {
      print "hours 8760\ngauge G0 tolerance 100\nflow G0 10000000"
      for (i = 1; i < 100; i++) printf "gauge G%d tolerance 100 from G%d 1\n", i, i - 1
    }' > year.river

**1. Many meters that are off together take minutes.** Here they're all taken in for 90 days:

    awk '1; END { for (i = 0; i < 100; i++) printf "meter-off G%d hours 1000-3159\n", i }' \
      year.river > winter.river
    tmp/main winter.river --summary

- Right: a few seconds. Silent gauges are what SPEC.md is about, and README.md gives about 2 seconds
  for a year of 100 gauges. With every radio off for as long, it takes 5.
- Seen: 202 seconds and 1.5 GB. A single week off takes 16 seconds.
- With just the meters of G25 to G74 off, all year, it took 92 seconds. With G1 to G98, I stopped it
  after 560 seconds, at 3.9 GB.

**2. Many short radio outages take minutes.** Here each radio is off for six hours a night:

    awk '1; END {
      for (i = 0; i < 100; i++) for (d = 0; d < 365; d++)
        printf "radio-off G%d hours %d-%d\n", i, d * 24, d * 24 + 5
    }' year.river > nights.river
    tmp/main nights.river --summary

- Right: a few seconds. It sends only 4% more messages than the plain year. The same number of hours
  off, in one `radio-off` line a gauge, takes 5 seconds, and a `withdraw` line a day at each takes 3.
- Seen: 121 and 148 seconds, in two runs. With 30 gauges it takes 10.

### For the owner to decide
README.md or NOTES.md allows each of these, but they could hurt a user. Unless it says otherwise,
each adds lines to this river:

    hours 8
    gauge Dam tolerance 0
    gauge Mill tolerance 0 from Dam 1
    gauge Farm tolerance 0 from Mill 1
    flow Dam 1000

1. **Should `--losses` say what it couldn't check?** With `leak Mill 500` and `meter-off Dam`, half
   the river is stolen, and the whole output is "No loss was flagged", as for a sound river. So it
   is with `leak Farm 500` and `meter-off Farm`.
2. **Should a small, steady theft be judged over many hours?** Make it `hours 721`, with tolerances
   of 100, and add `leak Mill 50` and `leak Farm 9000 hours 5`. Mill's stretch loses 36,000 L, four
   times as much as Farm's, but `--losses` puts it second: "5,655 ± 5,200 L short (in 26 of these
   hours)".
3. **Should a buyer pay for a leak below their pump?** With `meter-off Mill`, `leak Farm 1000` and
   `order Ann 1000 from Dam to Mill hours 2-4`, all her water arrives, but she bears 1,500 of her
   3,000 L.
4. **Should a radio that's dead from the start be bridged?** With `radio-off Mill` and
   `leak Mill 500`, every final balance is "unknown", though SPEC.md gives the loss to the stretch
   spanning Mill. An earlier ticket settled this as built, and `--losses` does find the leak.
5. **Should the hours before a stretch's first balance be listed as "unknown"?** Give Mill a second
   tributary, 6 hours away, and add `leak Mill 900 hours 1-5`. Mill's only row is "hours 6-7
   balanced", and no loss is flagged. Nothing says that hours 1-5 went unchecked.
6. **Should README.md warn of two costly settings?** On the year above, `patience 0` with `drop 10%`
   takes 22 seconds and 3.5 GB. And `linger` runs all its hours even if nothing is late: I stopped
   `linger 4294967295` on the small river after 20 seconds.

### What I tried
- 100,000 random rivers of up to 10 gauges, against a model of my own in Python. They had
  confluences, several mouths, travel times of 0, inexact meters, gains, releases, orders and every
  kind of fault, on networks that recover. `--summary` and `--losses` matched word for word, apart
  from the count of messages, which I didn't model.
- 30,000 more with radios that die for good. Every posted balance had the right stretch, missing
  liters, tolerance and verdict, and no live gauge lacked a balance that the live ones could give.
- Odd files: empty, cut short, the same river twice, a byte-order mark, CR LF, tabs, a no-break
  space, Latin-1, keywords as names, and the most liters, travel time and delay that are allowed.
- A link, a pipe, a folder, the program's own output as its input, and a full disk for its output.
- Years of 100 gauges with daily withdrawals, daily orders, long delays, heavy loss and dead radios.
