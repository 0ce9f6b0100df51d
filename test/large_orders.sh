#!/bin/sh
# Settles 1,000 week-long orders on a year of 100 gauges, where every stretch always loses water.
set -eu
. "$(dirname "$0")/year_river.sh"

year_river 100 > year.river
awk 'BEGIN {
  for (i = 1; i < 100; i++) printf "leak G%d 5000\n", i
  for (i = 0; i < 1000; i++) {
    first = 99 + int(i * 8592 / 999)
    printf "order B%d 50000 from G0 to G99 hours %d-%d\n", i % 50, first, first + 167
  }
  print "meter-off G99 hours 6000-6099"
}' >> year.river

"$PROGRAM" year.river --summary > out
test "$(grep -c '^Order of' out)" -eq 1000
test "$(grep -c ' bears ' out)" -eq 99000

# Every liter of each buyer's 20 orders is counted once, and each column has some.
sed '1,/^Buyers/d' out | tr -d , | awk '
  / ordered / {
    if ($2 == 20 * 168 * 50000 && $2 == $5 + $7 + $9 + $11) buyers++
    lost += $5; arrived += $7; unchecked += $9; late += $11
  }
  END { exit !(buyers == 50 && lost > 0 && arrived > 0 && unchecked > 0 && late > 0) }'
