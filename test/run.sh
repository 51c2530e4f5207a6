#!/bin/sh
# Runs the built program on the example farm, and checks the rules on what it prints.
set -eu
example=$(dirname "$0")/../example

for boat in 150000 90000 20000; do
  "$PROGRAM" "$example" --start 2027-01-08 --first-call 2027-01-11 --boat $boat > report
  awk -v boat=$boat -v periods=53 -v pens=6 -f "$(dirname "$0")/rules.awk" report
  for bag in 750 1000 100000; do
    "$PROGRAM" "$example" --start 2027-01-08 --first-call 2027-01-11 --boat $boat --bag $bag > report
    awk -v boat=$boat -v bag=$bag -v periods=53 -v pens=6 -f "$(dirname "$0")/rules.awk" report
  done
done

# The same seed gives the same report, and another seed gives another.
options='--start 2027-01-08 --first-call 2027-01-11 --boat 150000'
"$PROGRAM" "$example" $options > first
"$PROGRAM" "$example" $options | cmp - first
"$PROGRAM" "$example" $options --seed 2 > second
if cmp -s first second; then echo "the seed changed nothing"; exit 1; fi

# A link to orders that are gone doesn't pass for no orders.
mkdir farm
cp "$example"/*.csv farm
ln -sf gone.csv farm/ordered.csv
code=0
"$PROGRAM" farm $options > report 2> error || code=$?
if [ $code != 2 ] || [ -s report ] || ! grep -q ordered.csv error; then
  echo "ordered.csv wasn't refused by name"; exit 1
fi
