#!/bin/sh
# Runs a large site from smolt to harvest, which is the load that the program is tuned on.
# The checksums are those of the reports from before it was tuned.
set -eu
here=$(dirname "$0")

mkdir farm
cp "$here"/site/*.csv "$here/../example/appetite.csv" "$here/../example/temperatures.csv" farm

check() {
  expected=$1
  shift
  "$PROGRAM" farm --start 2027-01-08 --every 4 --weeks 78 --years 100000 "$@" > report
  if [ "$(cksum < report)" != "$expected" ]; then echo "another report for $*"; exit 1; fi
}

check '1247682632 21940' --boat 300000 --seed 1
check '487450921 21940' --boat 300000 --seed 2
check '3672866609 21940' --boat 300000 --seed 3
check '1348032889 21940' --boat 300000 --seed 4
check '2196271518 21940' --boat 300000 --seed 5

# With a smaller boat feed has to come early, and with the smallest it never catches up.
check '123160818 21940' --boat 250000
check '1175637289 21965' --boat 100000 --risk 50
