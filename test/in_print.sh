#!/bin/sh
# These menus may be in print, so their pictures, rings and sentences have to stay as they are. Each
# is a fairly tight fit. src/runs/in_print.tests has the printed answers of others.
set -eu

# The sum is of all that's saved and printed, apart from the labels and the line that tells a browser
# how to print.
for month in 2027-01 2027-02 2027-04 2027-10 2028-01 2028-04 2028-10; do
  for options in "-w 70 -b" "-w 90 -n 12" "-n 18"; do
    "$PROGRAM" printed --month $month $options > answers
    cat answers printed/*.svg | grep -v -e '[a-z] 202[78]' -e '^<style>@page ' >> in-print
  done
done

sum=$(cksum < in-print)
if [ "$sum" != "1166016928 13637447" ]; then
  echo "a menu that may be in print has changed: the sum is now $sum" >&2
  exit 1
fi
