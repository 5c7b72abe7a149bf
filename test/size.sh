#!/bin/sh
# Runs the built program, $PROGRAM, on far more input than anyone would write by hand.
set -eu

# A million showings of 50,000 ads, one a second, in reverse order. They touch 12 days, and the
# campaign's cap fills on each of them.
awk 'BEGIN {
  for (n = 999999; n >= 0; n--)
    printf "2027-01-%02dT%02d:%02d:%02d ad%d\n", 1 + n / 86400, n / 3600 % 24, n / 60 % 60, n % 60, n % 50000
}' > times
"$PROGRAM" replay 2/1h,40000/day@campaign times > out
grep -qx '480000 allowed, 520000 refused' out
grep -qx 'any other ad  2027-01-13T00:00:00Z  set by 40000/day@campaign' out

# The same in a zone that has 16,000 changes of offset to search.
"$PROGRAM" replay 2/1h,40000/day@campaign,300000/month@campaign --zone America/New_York times > out
grep -qx '300000 allowed, 700000 refused' out
grep -qx 'any other ad  2027-02-01T00:00:00-05:00  set by 300000/month@campaign' out

# As of a time after the list's end, in the last second of that month.
"$PROGRAM" replay 2/1h,40000/day@campaign,300000/month@campaign --zone America/New_York \
  --as-of 2027-02-01T04:59:59Z times > out
grep -qx '300000 allowed, 700000 refused' out
grep -qx 'Earliest next showing, as of 2027-01-31T23:59:59-05:00:' out
[ "$(grep -c ' 2027-02-01T00:00:00-05:00  set by 300000/month@campaign$' out)" -eq 50001 ]

# A million ads whose names aren't in NFC, and then one more line that respells the first.
awk 'BEGIN { for (n = 0; n < 1000000; n++) printf "2027-01-06T09:00 cafe\314\201%d\n", n }' > times
"$PROGRAM" replay 1/1h times > out
grep -qx '1000000 allowed, 0 refused' out
printf '2027-01-06T09:00 caf\303\2510\n' >> times
code=0
"$PROGRAM" replay 1/1h times > out 2> err || code=$?
[ "$code" = 1 ]
[ ! -s out ]
grep -qx 'freqcap: line 1000001: .* another spelling .* on line 1' err

# One name of 10,000 letters among 10,000 short ones. That's 200 KB, and each row needs about 70 bytes.
awk 'BEGIN {
  printf "2027-01-06T09:00 "
  for (n = 0; n < 10000; n++) printf "x"
  for (n = 0; n < 10000; n++) printf "\n2027-01-06T09:00 a"
}' > times
"$PROGRAM" replay 1/1h times > out
grep -qx '2 allowed, 9999 refused' out
[ "$(wc -c < out)" -lt 1000000 ] || { echo "the report has $(wc -c < out) bytes"; exit 1; }

# 5,000 caps of which none is redundant, since each allows a lower rate than those before it.
caps=$(awk 'BEGIN { for (n = 1; n <= 5000; n++) printf "%s%d/%ds", (n > 1 ? "," : ""), n, n * n }')
"$PROGRAM" simplify "$caps" > out
[ "$(tr ',' '\n' < out | wc -l)" -eq 5000 ]
"$PROGRAM" simplify "$caps,9999/month" --zone America/New_York > out
[ "$(tr ',' '\n' < out | wc -l)" -eq 5000 ]
