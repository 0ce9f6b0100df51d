# The river that the large scripts start from. This file has no #! line, so it isn't run as a test.

# Prints a year of the gauges G0 to G99, in a line and an hour apart, each with the tolerance $1.
year_river() {
  awk -v tolerance="$1" 'BEGIN {
    printf "hours 8760\ngauge G0 tolerance %d\nflow G0 10000000\n", tolerance
    for (i = 1; i < 100; i++) printf "gauge G%d tolerance %d from G%d 1\n", i, tolerance, i - 1
  }'
}
