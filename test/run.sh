#!/bin/sh
# Tries the built program, $PROGRAM, in an empty folder.
set -eu

# Every month of a year gets a puzzle, for both kinds of page, and no street comes twice.
for month in 01 02 03 04 05 06 07 08 09 10 11 12; do
  "$PROGRAM" "color/$month" --month "2027-$month" > answers
  [ "$(grep -c '% shows' answers)" = 7 ]
  "$PROGRAM" "black/$month" --month "2027-$month" --black-and-white > answers
  [ "$(grep -c '% shows' answers)" = 7 ]
  grep -v '<title>' "color/$month/first.svg" | cksum >> streets
done
[ "$(sort -u streets | wc -l)" -eq 12 ]

# These menus may be in print, so their pictures, rings and sentences have to stay as they are. Each
# is a fairly tight fit. The sum is of all that's saved and printed, apart from the labels and
# the line that tells a browser how to print.
for month in 2027-01 2027-02 2027-04 2027-10 2028-01 2028-04 2028-10; do
  for options in "-w 70 -b" "-w 90 -n 12" "-n 18"; do
    "$PROGRAM" printed --month $month $options > answers
    cat answers printed/*.svg | grep -v -e '[a-z] 202[78]' -e '^<style>@page ' >> in-print
  done
done
[ "$(cksum < in-print)" = "1166016928 13637447" ]

# A very narrow picture is the slowest to search, and is still refused within a few seconds.
code=0
(ulimit -t 8; "$PROGRAM" narrow --month 2027-05 --width 8) 2> refusal || code=$?
[ $code = 1 ]
[ ! -e narrow ]

# The largest request tries every change, and says how many fit. Asking for that many works.
most=9223372036854775807
code=0
"$PROGRAM" full --month 9999-12 --seed $most --width $most --differences $most 2> refusal || code=$?
[ $code = 1 ]
[ ! -e full ]
room=$(sed 's/.*room for \([0-9]*\) .*/\1/' refusal)
"$PROGRAM" full --month 9999-12 --seed $most --width $most --differences "$room" > answers
[ "$(grep -c '% shows' answers)" = "$room" ]
