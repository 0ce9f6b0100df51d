#!/bin/sh
# Follows a year-long release down 100 gauges, past a theft and a meter that's off for a while.
set -eu
. "$(dirname "$0")/year_river.sh"

year_river 100 > year.river
awk 'BEGIN {
  for (i = 1; i < 100; i++) printf "withdraw G%d 5000\n", i
  print "release G0 20000\nleak G51 5000 hours 4000\nmeter-off G99 hours 6000-6999"
}' >> year.river

"$PROGRAM" year.river --summary | sed -n '/^Release/,$p' > out

# Every gauge from the theft down is told of it, and no gauge above it.
grep LOSS out | awk '{ print $2, $4 }' > flagged
awk 'BEGIN { for (i = 51; i < 100; i++) print 4000 + i - 51, "G" i }' | diff - flagged

test "$(grep -c 'no reading of its own' out)" -eq 1
grep -q 'hours 6000-6999 unknown   G99 should get .* ± 100,000 L in all' out

test "$(grep -c 'still on its way' out)" -eq 99
grep -q 'hours 8760-8858 unknown   1,980,000 L of the release is still on its way to G99' out
