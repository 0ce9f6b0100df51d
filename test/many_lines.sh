#!/bin/sh
# For each kind of line that names hours, runs a century that has such a line for every other hour.
# Code that looks through all the lines in each hour would take minutes.
set -eu
ulimit -t 30

for line in 'flow Dam 5' 'release Dam 5' 'withdraw Mill 5' 'leak Mill 5' \
    'order Ann 5 from Dam to Mill' 'meter-off Dam' 'radio-off Dam' 'cut Dam Mill'; do
  awk -v line="$line" 'BEGIN {
    print "hours 876000\ngauge Dam tolerance 0\ngauge Mill tolerance 0 from Dam 1\nflow Dam 1000"
    for (h = 875999; h > 0; h -= 2) print line, "hours", h
  }' > century.river

  "$PROGRAM" century.river --summary > out || { echo "failed or too slow: $line"; failed=1; }
done

test -z "${failed:-}"
