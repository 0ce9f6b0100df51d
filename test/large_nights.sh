#!/bin/sh
# Runs a year of 100 gauges whose radios sleep for six hours a night, with a theft in one of them.
set -eu
ulimit -t 30
. "$(dirname "$0")/year_river.sh"

year_river 0 > year.river
awk 'BEGIN {
  for (i = 0; i < 100; i++) {
    for (h = 0; h < 8760; h += 24) printf "radio-off G%d hours %d-%d\n", i, h, h + 5
  }
  print "leak G50 700 hours 2402"
}' >> year.river

"$PROGRAM" year.river --summary > out
grep -E 'LOSS|GAIN|unknown' out > flagged
echo '  hour 2402       LOSS      G49 > G50: 700 ± 0 L short' | diff - flagged
