#!/bin/sh
# Plans a year of five-minute intervals with the built program, $PROGRAM, with and without --blocks.
# Then it follows both tables, as the control room would, and checks that they're the same plan.
set -eu
. "$(dirname "$0")/year_helpers.sh"

battery "$costs" > battery.json

# Each price lasts half an hour, so some runs can be averaged and some have to be cut.
awk 'BEGIN {
  print "price,sell_fee_per_mwh"
  seed = 1
  for (i = 0; i < 105120; i++) {
    if (i % 6 == 0) {
      seed = (seed * 16807) % 2147483647
      price = 70 + 45 * sin(i * 6.283185307 / 288) + 40 * (seed / 2147483647 - 0.5)
    }
    printf "%.2f,%s\n", price, (i % 288 >= 216 ? -3.25 : 1.5)
  }
}' > prices.csv

"$PROGRAM" prices.csv battery.json --minutes "$minutes" > plan
"$PROGRAM" prices.csv battery.json --minutes "$minutes" --blocks > blocks
tail -n 8 plan > totals
tail -n 8 blocks | cmp - totals

check_with follow.awk battery.json prices.csv plan
check_with follow.awk battery.json prices.csv blocks
check_with same_plan.awk plan blocks
