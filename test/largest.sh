#!/bin/sh
# Runs the most years, weeks and calls that the options allow, on a large site of 24 pens.
set -eu
example=$(dirname "$0")/../example

mkdir farm
cp "$example/appetite.csv" "$example/temperatures.csv" "$example/silos.csv" farm
head -n 1 "$example/pens.csv" > farm/pens.csv
for pen in $(seq 24); do
  echo "M$pen,200000,$((150 + 40 * pen)),4.5,6000,7,1" >> farm/pens.csv
done

"$PROGRAM" farm --start 2027-01-08 --boat 100000 --years 100000 --weeks 156 --every 1 > report
awk -v boat=100000 -v periods=1092 -v pens=24 -f "$(dirname "$0")/rules.awk" report

# The same in bags, on a boat that often can't keep up.
"$PROGRAM" farm --start 2027-01-08 --boat 50000 --years 100000 --weeks 156 --every 1 --bag 750 > bags
grep -q 'new, full' bags
awk -v boat=50000 -v bag=750 -v periods=1092 -v pens=24 -f "$(dirname "$0")/rules.awk" bags

# A call on the weeks' last day, with a year until the next, makes the longest forecast.
"$PROGRAM" farm --start 2027-01-08 --boat 100000 --years 100000 --weeks 156 --every 365 \
  --first-call 2030-01-03 > longest
grep -q '^Feed forecast from 2027-01-08 to 2031-01-02,' longest
awk -v boat=100000 -v periods=2 -v pens=24 -f "$(dirname "$0")/rules.awk" longest

# With every call cancelled, each pen that's large enough asks daily whether the stock would last.
echo date,pellet_mm,kg > farm/ordered.csv
awk '/^20/ { print $1 ",9,0" }' report | sort -u >> farm/ordered.csv
"$PROGRAM" farm --start 2027-01-08 --boat 100000 --years 100000 --weeks 156 --every 1 > report
awk -v boat=0 -v periods=1092 -v pens=24 -f "$(dirname "$0")/rules.awk" report
