# Reviews

## 2027-01-08, at a7d90c3
I found no wrong figure and no panic. Two kinds of fault make a run take minutes.

### Bugs, worst first
Both add lines to this year of 100 gauges, which takes 1 second and 330 MB with `--summary`. Times
are from a 4-core machine, with up to three runs at once. `--losses` takes under a second on both.

    awk 'BEGIN {
      print "hours 8760\ngauge G0 tolerance 100\nflow G0 10000000"
      for (i = 1; i < 100; i++) printf "gauge G%d tolerance 100 from G%d 1\n", i, i - 1
    }' > year.river

**1. Many meters that are off together take minutes.** Here they're all taken in for 90 days:

    awk '1; END { for (i = 0; i < 100; i++) printf "meter-off G%d hours 1000-3159\n", i }' \
      year.river > winter.river
    tmp/main winter.river --summary

- Right: a few seconds. Silent gauges are what SPEC.md is about, and README.md gives about 2 seconds
  for a year of 100 gauges. With every radio off for as long, it takes 5.
- Seen: 202 seconds and 1.5 GB. A single week off takes 16 seconds.
- With just the meters of G25 to G74 off, all year, it took 92 seconds. With G1 to G98, I stopped it
  after 560 seconds, at 3.9 GB.

**2. Many short radio outages take minutes.** Here each radio is off for six hours a night:

    awk '1; END {
      for (i = 0; i < 100; i++) for (d = 0; d < 365; d++)
        printf "radio-off G%d hours %d-%d\n", i, d * 24, d * 24 + 5
    }' year.river > nights.river
    tmp/main nights.river --summary

- Right: a few seconds. It sends only 4% more messages than the plain year. The same number of hours
  off, in one `radio-off` line a gauge, takes 5 seconds, and a `withdraw` line a day at each takes 3.
- Seen: 121 and 148 seconds, in two runs. With 30 gauges it takes 10.

### For the owner to decide
README.md or NOTES.md allows each of these, but they could hurt a user. Unless it says otherwise,
each adds lines to this river:

    hours 8
    gauge Dam tolerance 0
    gauge Mill tolerance 0 from Dam 1
    gauge Farm tolerance 0 from Mill 1
    flow Dam 1000

1. **Should `--losses` say what it couldn't check?** With `leak Mill 500` and `meter-off Dam`, half
   the river is stolen, and the whole output is "No loss was flagged", as for a sound river. So it
   is with `leak Farm 500` and `meter-off Farm`.
2. **Should a small, steady theft be judged over many hours?** Make it `hours 721`, with tolerances
   of 100, and add `leak Mill 50` and `leak Farm 9000 hours 5`. Mill's stretch loses 36,000 L, four
   times as much as Farm's, but `--losses` puts it second: "5,655 ± 5,200 L short (in 26 of these
   hours)".
3. **Should a buyer pay for a leak below their pump?** With `meter-off Mill`, `leak Farm 1000` and
   `order Ann 1000 from Dam to Mill hours 2-4`, all her water arrives, but she bears 1,500 of her
   3,000 L.
4. **Should a radio that's dead from the start be bridged?** With `radio-off Mill` and
   `leak Mill 500`, every final balance is "unknown", though SPEC.md gives the loss to the stretch
   spanning Mill. An earlier ticket settled this as built, and `--losses` does find the leak.
5. **Should the hours before a stretch's first balance be listed as "unknown"?** Give Mill a second
   tributary, 6 hours away, and add `leak Mill 900 hours 1-5`. Mill's only row is "hours 6-7
   balanced", and no loss is flagged. Nothing says that hours 1-5 went unchecked.
6. **Should README.md warn of two costly settings?** On the year above, `patience 0` with `drop 10%`
   takes 22 seconds and 3.5 GB. And `linger` runs all its hours even if nothing is late: I stopped
   `linger 4294967295` on the small river after 20 seconds.

### What I tried
- 100,000 random rivers of up to 10 gauges, against a model of my own in Python. They had
  confluences, several mouths, travel times of 0, inexact meters, gains, releases, orders and every
  kind of fault, on networks that recover. `--summary` and `--losses` matched word for word, apart
  from the count of messages, which I didn't model.
- 30,000 more with radios that die for good. Every posted balance had the right stretch, missing
  liters, tolerance and verdict, and no live gauge lacked a balance that the live ones could give.
- Odd files: empty, cut short, the same river twice, a byte-order mark, CR LF, tabs, a no-break
  space, Latin-1, keywords as names, and the most liters, travel time and delay that are allowed.
- A link, a pipe, a folder, the program's own output as its input, and a full disk for its output.
- Years of 100 gauges with daily withdrawals, daily orders, long delays, heavy loss and dead radios.
