#!/bin/sh
# Tries the built program, $PROGRAM, with real pipes and exit codes.
set -eu

expect_exit() {
  expected=$1
  shift
  code=0
  "$@" > out 2> err || code=$?
  [ "$code" = "$expected" ] || { echo "$*: exit code $code, not $expected: $(cat err)"; exit 1; }
}

expect_line() {
  grep -qxF -- "$1" out || { echo "expected '$1', but got: $(cat out)"; exit 1; }
}

expect_exit 0 "$PROGRAM" simplify '5/day@campaign, 6/day, 2/60m'
expect_line '2/1h,5/day@campaign'

printf '2027-01-06T09:00 banner\n2027-01-06T09:20:30 banner\n' > times
cat times | expect_exit 0 "$PROGRAM" replay 2/1h
expect_line 'banner        2027-01-06T10:00:00Z  set by 2/1h'

expect_exit 1 "$PROGRAM" explain ''
expect_exit 2 "$PROGRAM" replay 2/1h missing
if [ -w /dev/full ]; then
  expect_exit 3 sh -c '"$PROGRAM" explain 2/1h > /dev/full'
fi

# A reader that stops early isn't an error to report.
yes 2027-01-06T09:00 | head -n 100000 > times
"$PROGRAM" replay 2/1h times 2> err | head -n 1 > out
expect_line '2027-01-06T09:00:00Z  ad  allowed'
[ ! -s err ]
