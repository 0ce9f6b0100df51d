#!/bin/sh
# Runs a year of a 100-gauge river over a bad network, with one radio dead and one leak below it.
set -eu
. "$(dirname "$0")/year_river.sh"

year_river 100 > year.river
awk 'BEGIN {
  print "drop 10%\nrepeat 10%\ndelay 2\nlinger 100"
  for (i = 1; i < 100; i++) printf "withdraw G%d 5000\n", i
  print "radio-off G50 hours 100-\nleak G51 1000 hours 4000-4999"
}' >> year.river

"$PROGRAM" year.river --summary > out
grep -E 'LOSS|GAIN' out | cut -d: -f1 > flagged
echo '  hours 4000-4999 LOSS      G49 > G51, spanning G50' | diff - flagged

# Only the gauge with the dead radio is left without balances.
grep unknown out > unknown
test "$(wc -l < unknown)" -eq 1
grep -q 'G50 has no reading from G49' unknown
