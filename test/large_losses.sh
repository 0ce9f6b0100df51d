#!/bin/sh
# Lists the losses of a year of 100 gauges, where each stretch loses more than the one above it.
set -eu

awk 'BEGIN {
  print "hours 8760\ndrop 10%\ngauge G0 tolerance 0\nflow G0 10000000"
  for (i = 1; i < 100; i++) {
    printf "gauge G%d tolerance 0 from G%d 1\nleak G%d %d\n", i, i - 1, i, i
  }
}' > year.river

"$PROGRAM" year.river --losses | tr -d , > out
awk 'BEGIN {
  print "Losses worst first"
  for (i = 99; i > 0; i--) {
    printf "  hours 1-8759    LOSS      G%d > G%d: %d ± 0 L short\n", i - 1, i, i * 8759
  }
  printf "Flagged in all: %d ± 0 L short\n", 4950 * 8759
}' | diff - out

# With every meter off but the first and the last, one stretch has all the losses.
awk 'BEGIN { for (i = 1; i < 99; i++) print "meter-off G" i }' >> year.river
"$PROGRAM" year.river --losses > out
test "$(wc -l < out)" -eq 3
grep -q 'hours 99-8759 .* G0 > G99, spanning G1 and .* and G98: 42,871,950 ± 0 L short$' out
