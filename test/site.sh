#!/bin/sh
# Runs a large site from smolt to harvest, which is the load that the program is tuned on.
# The checksums catch any change to its reports.
set -eu
here=$(dirname "$0")

mkdir farm
cp "$here"/site/*.csv "$here/../example/appetite.csv" "$here/../example/temperatures.csv" farm

check() {
  expected=$1
  shift
  "$PROGRAM" farm --start 2027-01-08 --every 4 --weeks 78 --years 100000 "$@" > report
  if [ "$(cksum < report)" != "$expected" ]; then echo "another report for $*"; exit 1; fi
}

check '3681965524 21940' --boat 300000 --seed 1
check '323420013 21940' --boat 300000 --seed 2
check '3550932264 21940' --boat 300000 --seed 3
check '506812124 21940' --boat 300000 --seed 4
check '3323797461 21940' --boat 300000 --seed 5

# With a smaller boat feed has to come early, and with the smallest it never catches up.
check '1081657957 21940' --boat 250000
check '576685685 21965' --boat 100000 --risk 50
