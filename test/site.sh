#!/bin/sh
# Runs a large site from smolt to harvest, which is the load that the program is tuned on.
# The checksums catch any change to its reports.
set -eu
here=$(dirname "$0")

mkdir farm
cp "$here"/site/*.csv "$here/../example/appetite.csv" "$here/../example/temperatures.csv" farm

check() {
  expected=$1
  shift
  "$PROGRAM" farm --start 2027-01-08 --every 4 --weeks 78 --years 100000 "$@" > report
  if [ "$(cksum < report)" != "$expected" ]; then echo "another report for $*"; exit 1; fi
}

check '3858211558 22026' --boat 300000 --seed 1
check '768018527 22026' --boat 300000 --seed 2
check '3978762778 22026' --boat 300000 --seed 3
check '548708846 22026' --boat 300000 --seed 4
check '4171032807 22026' --boat 300000 --seed 5

# With a smaller boat feed has to come early, and with the smallest it never catches up.
check '4156005654 22026' --boat 250000
check '2609915836 22051' --boat 100000 --risk 50
