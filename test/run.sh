#!/bin/sh
# Runs the built program on the example farm, and checks the rules on what it prints.
set -eu
example=$(dirname "$0")/../example

for boat in 150000 90000 20000; do
  "$PROGRAM" "$example" --start 2027-01-08 --first-call 2027-01-11 --boat $boat > report
  awk -v boat=$boat -v periods=53 -v pens=6 -f "$(dirname "$0")/rules.awk" report
  for bag in 750 1000 $((boat < 100000 ? boat : 100000)); do
    "$PROGRAM" "$example" --start 2027-01-08 --first-call 2027-01-11 --boat $boat --bag $bag > report
    awk -v boat=$boat -v bag=$bag -v periods=53 -v pens=6 -f "$(dirname "$0")/rules.awk" report
  done
done

# The same seed gives the same report, and another seed gives another.
options='--start 2027-01-08 --first-call 2027-01-11 --boat 150000'
"$PROGRAM" "$example" $options > first
"$PROGRAM" "$example" $options | cmp - first
"$PROGRAM" "$example" $options --seed 2 > second
if cmp -s first second; then echo "the seed changed nothing"; exit 1; fi

# A file that's listed but can't be read is refused by name, even if it's optional.
for name in pens silos appetite temperatures handling ordered booked; do
  for fault in gone gone_outside loop through_file folder not_text; do
    rm -rf farm
    mkdir farm
    cp "$example"/*.csv farm
    file=farm/$name.csv
    rm -f $file
    case $fault in
      gone) ln -s gone.csv $file ;;
      gone_outside) ln -s ../gone.csv $file ;;
      loop) ln -s $name.csv $file ;;
      through_file) touch farm/plain; ln -s plain/below.csv $file ;;
      folder) mkdir $file ;;
      not_text) printf '\377' > $file ;;
    esac

    code=0
    "$PROGRAM" farm $options > report 2> error || code=$?
    if [ $code != 2 ] || [ -s report ] || ! grep -q $name.csv error; then
      echo "$name.csv wasn't refused by name: $fault"; exit 1
    fi
  done
done
