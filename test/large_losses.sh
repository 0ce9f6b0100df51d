#!/bin/sh
# Lists the losses of a year of 100 gauges, where each stretch loses more than the one above it.
set -eu
. "$(dirname "$0")/year_river.sh"

year_river 0 > year.river
awk 'BEGIN {
  print "drop 10%"
  for (i = 1; i < 100; i++) printf "leak G%d %d\n", i, i
}' >> year.river

"$PROGRAM" year.river --losses | tr -d , > out
awk 'BEGIN {
  print "Losses worst first"
  for (i = 99; i > 0; i--) {
    printf "  hours 1-8759    LOSS      G%d > G%d: %d ± 0 L short\n", i - 1, i, i * 8759
  }
  printf "Flagged in all: %d ± 0 L short\n", 4950 * 8759
}' | diff - out

# With every meter off but the first and the last, one stretch has all the losses.
awk 'BEGIN { for (i = 1; i < 99; i++) print "meter-off G" i }' >> year.river
"$PROGRAM" year.river --losses > out
grep -q 'hours 99-8759 .* G0 > G99, spanning G1 and .* and G98: 42,871,950 ± 0 L short$' out

# That leaves out the water that passed G0 before the run, or reaches G99 after it.
sed 1,3d out > unchecked
awk 'BEGIN {
  print "\nNot checked\n  hours 8662-8759 unknown   G0 > G1"
  for (i = 2; i < 99; i++) {
    printf "  hours 1-8759    unknown   G%d > G%d (in 98 of these hours)\n", i - 1, i
  }
  print "  hours 1-98      unknown   G98 > G99"
}' | diff - unchecked
