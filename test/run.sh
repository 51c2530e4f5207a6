#!/bin/sh
# Runs the built program on the example farm, and checks the rules on what it prints.
set -eu
example=$(dirname "$0")/../example

for boat in 150000 90000 20000; do
  "$PROGRAM" "$example" --start 2027-01-08 --first-call 2027-01-11 --boat $boat > report
  tr -d , < report | awk -v boat=$boat '
    /^[A-Z][A-Z]+ / { section = $1 }
    section == "DELIVERIES" && /^20/ {
      calls++
      total = $(NF - 7) + $(NF - 5) + $(NF - 3)
      if (total != $(NF - 1) + 0 || total > boat) { print "overloaded: " $0; exit 1 }
    }
    section == "FISH" && /^M/ {
      pens++
      if ($2 != $3 + $4 + $5) { print "fish are missing: " $0; exit 1 }
    }
    END { if (calls != 53 || pens != 6) { print "the report is incomplete"; exit 1 } }
  '
done

# The same seed gives the same report, and another seed gives another.
options='--start 2027-01-08 --first-call 2027-01-11 --boat 150000'
"$PROGRAM" "$example" $options > first
"$PROGRAM" "$example" $options | cmp - first
"$PROGRAM" "$example" $options --seed 2 > second
if cmp -s first second; then echo "the seed changed nothing"; exit 1; fi
