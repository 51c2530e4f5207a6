#!/bin/sh
# Runs the example as README.md gives it, and looks for each line that it shows of the report.
set -eu
top=$(dirname "$0")/..

options=$(sed -n 's/^    tmp\/feedcast example //p' "$top/README.md")
"$PROGRAM" "$top/example" $options > report
sed -n '/^    Feed forecast/,/^[^ ]/s/^    //p' "$top/README.md" | grep -vxF ... > shown
if grep -vxFf report shown; then echo "the example doesn't print those lines"; exit 1; fi
