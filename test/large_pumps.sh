#!/bin/sh
# Follows a year-long release down 100 gauges, with a pump record for each hour at each of them.
set -eu
ulimit -t 30
. "$(dirname "$0")/year_river.sh"

year_river 0 > year.river
awk 'BEGIN {
  for (i = 1; i < 100; i++) {
    for (h = 0; h < 8760; h++) printf "withdraw G%d %d hours %d\n", i, 100 + h % 7, h
  }
  print "release G0 5000\nleak G99 1 hours 4000"
}' >> year.river

"$PROGRAM" year.river --summary > out

# The stolen liter is in G99's final balances and in its row under the release, and nothing else is.
test "$(grep -c 'LOSS .*G99.* 1 ± 0 L short$' out)" -eq 2
test "$(grep -cE 'LOSS|GAIN' out)" -eq 2
