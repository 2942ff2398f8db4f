#!/bin/sh
# Tries the built program, $PROGRAM, on a whole year and on the slowest and largest requests.
set -eu

fail() {
  echo "$*" >&2
  exit 1
}

# expect_answers COUNT ARGUMENT...
expect_answers() {
  count=$1
  shift
  "$PROGRAM" "$@" > answers || fail "$* exits with $?"
  [ "$(grep -c '% shows' answers)" = "$count" ] || fail "$* doesn't list $count answers"
}

# expect_refused EXIT_CODE FOLDER
expect_refused() {
  [ "$1" = 1 ] || fail "the $2 puzzle exits with $1, and not 1: $(cat refusal)"
  [ ! -e "$2" ] || fail "the $2 puzzle was refused, but its folder was made"
}

# Every month of a year gets a puzzle, for both kinds of page, and no street comes twice.
for month in 01 02 03 04 05 06 07 08 09 10 11 12; do
  expect_answers 7 "color/$month" --month "2027-$month"
  expect_answers 7 "black/$month" --month "2027-$month" --black-and-white
  grep -v '<title>' "color/$month/first.svg" | cksum >> streets
done
[ "$(sort -u streets | wc -l)" -eq 12 ] || fail "two months of 2027 have the same street"

# A very narrow picture is the slowest to search, and is still refused within a few seconds.
seconds=8
code=0
(ulimit -t $seconds; "$PROGRAM" narrow --month 2027-05 --width 8) 2> refusal || code=$?
if [ $code -gt 128 ]; then
  fail "the narrow puzzle was stopped by SIG$(kill -l $code), most likely for using more than" \
    "$seconds s of processor time. That limit is for an optimized build, and a development build" \
    "is about three times as slow. Try \`stet test --thorough --scripts\`, which optimizes."
fi
expect_refused $code narrow

# The largest request tries every change, and says how many fit. Asking for that many works.
most=9223372036854775807
largest="full --month 9999-12 --seed $most --width $most"
code=0
"$PROGRAM" $largest --differences $most 2> refusal || code=$?
expect_refused $code full
room=$(sed 's/.*room for \([0-9]*\) .*/\1/' refusal)
expect_answers "$room" $largest --differences "$room"
