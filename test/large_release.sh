#!/bin/sh
# Follows a year-long release down 100 gauges, past a theft and a meter that's off for a while.
set -eu

awk 'BEGIN {
  print "hours 8760\ngauge G0 tolerance 100\nflow G0 10000000\nrelease G0 20000"
  for (i = 1; i < 100; i++) {
    printf "gauge G%d tolerance 100 from G%d 1\nwithdraw G%d 5000\n", i, i - 1, i
  }
  print "leak G51 5000 hours 4000\nmeter-off G99 hours 6000-6999"
}' > year.river

"$PROGRAM" year.river --summary | sed -n '/^Release/,$p' > out

# Every gauge from the theft down is told of it, and no gauge above it.
grep LOSS out | awk '{ print $2, $4 }' > flagged
awk 'BEGIN { for (i = 51; i < 100; i++) print 4000 + i - 51, "G" i }' | diff - flagged

test "$(grep -c 'no reading of its own' out)" -eq 1
grep -q 'hours 6000-6999 unknown   G99 should get .* ± 100,000 L in all' out

test "$(grep -c 'still on its way' out)" -eq 99
grep -q 'hours 8760-8858 unknown   1,980,000 L of the release is still on its way to G99' out
