#!/bin/sh
# Runs the most years, weeks and calls that the options allow, on 24 pens that arrive eight days
# apart and are each booked every week from then on.
set -eu
example=$(dirname "$0")/../example
options='--start 2027-01-08 --boat 100000 --weeks 156 --every 1'

mkdir farm
cp "$example/appetite.csv" "$example/temperatures.csv" "$example/silos.csv" "$example/pens.csv" farm
"$PROGRAM" farm $options --years 1 | awk '/^20/ { print $1 }' | sort -u > dates

echo "$(head -n 1 "$example/pens.csv"),arrives" > farm/pens.csv
echo pen,date,fish > farm/booked.csv
awk '{ date[NR] = $1 } END {
  for (pen = 1; pen <= 24; pen++) {
    print "M" pen ",200000,150,4.5,6000,1,1," date[8 * pen] >> "farm/pens.csv"
    for (day = 8 * pen; day <= NR; day += 7) print "M" pen "," date[day] ",1000" >> "farm/booked.csv"
  }
}' dates

"$PROGRAM" farm $options --years 100000 > report
awk -v boat=100000 -v periods=1092 -v pens=24 -v bookings=$(($(wc -l < farm/booked.csv) - 1)) \
  -f "$(dirname "$0")/rules.awk" report
