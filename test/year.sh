#!/bin/sh
# Plans a year of five-minute prices, about a quarter of them negative, with the built program,
# $PROGRAM, and follows the printed plan. Then it checks that real times change nothing, and that a
# missing row is noticed. Last, it plans the year with every kind of cost, and follows that plan.
set -eu
. "$(dirname "$0")/year_helpers.sh"

battery > battery.json
awk 'BEGIN {
  print "price"
  seed = 1
  for (i = 0; i < 105120; i++) {
    seed = (seed * 16807) % 2147483647
    noise = 0.9 * noise + 28 * (seed / 2147483647 - 0.5)
    printf "%.2f\n", 30 + 45 * sin(i * 6.283185307 / 288) + noise
  }
}' > prices.csv

"$PROGRAM" prices.csv battery.json --minutes "$minutes" > plan
check_with follow.awk battery.json prices.csv plan

# With the times of 2027 beside them, the prices get the same plan.
awk '
  BEGIN { split("31 28 31 30 31 30 31 31 30 31 30 31", days); month = day = 1 }
  NR == 1 { print "time,price"; next }
  {
    printf "2027-%02d-%02dT%02d:%02d+01:00,%s\n", month, day, minute / 60, minute % 60, $0
    minute = (minute + 5) % 1440
    if (minute == 0 && ++day > days[month]) { day = 1; month++ }
  }
' prices.csv > timed.csv
"$PROGRAM" timed.csv battery.json --minutes "$minutes" > timed_plan
awk '{ $1 = ""; print }' plan > expected
awk '{ $1 = ""; print }' timed_plan | cmp - expected

# One row that's missing at the very end is noticed.
sed /2027-12-31T23:50/d timed.csv > gap.csv
code=0
"$PROGRAM" gap.csv battery.json --minutes "$minutes" > out 2> err || code=$?
test "$code" = 2
test ! -s out
grep -q 'line 105120: the time is the wrong distance' err

# With every kind of cost, and a selling fee that's a credit in the evening, the printed powers
# give every printed figure to within one in its last place.
battery "$costs, \"sell_fee_per_mwh\": 0.5" > costly.json
awk 'NR == 1 { print "price,sell_fee_per_mwh"; next }
  { print $0 "," ((NR - 2) % 288 >= 216 ? -3.25 : 1.5) }' prices.csv > fees.csv
"$PROGRAM" fees.csv costly.json --minutes "$minutes" > costly_plan
check_with follow.awk costly.json fees.csv costly_plan
