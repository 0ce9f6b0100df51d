#!/bin/sh
# Runs a year of 100 gauges with many of their meters off together.
set -eu
ulimit -t 30
. "$(dirname "$0")/year_river.sh"

year_river 0 > year.river
echo 'leak G50 700 hours 4000' >> year.river

awk '1; END { for (i = 0; i < 100; i++) print "meter-off G" i, "hours 1000-3159" }' \
  year.river > winter.river
"$PROGRAM" winter.river --summary > out
test "$(grep -c 'hours 1000-3159 unknown .* has no reading of its own' out)" -eq 99
grep -E 'LOSS|GAIN' out > flagged
echo '  hour 4000       LOSS      G49 > G50: 700 ± 0 L short' | diff - flagged

awk '1; END { for (i = 25; i < 75; i++) print "meter-off G" i }' year.river > middle.river
"$PROGRAM" middle.river --summary > out
test "$(grep -cE 'LOSS|GAIN' out)" -eq 1
grep -q 'hour 4025       LOSS      G24 > G75, spanning G25 and .* and G74: 700 ± 0 L short' out
