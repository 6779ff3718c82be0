#!/bin/sh
# Checks that the built program, $PROGRAM, says promptly that a final charge is out of reach. Each
# case takes well under a second, and would take minutes if it searched for a plan.
set -eu

# Takes the battery's start, its final charge, its other fields and the closest that it can get.
expect_out_of_reach() {
  cat > battery.json <<JSON
{"capacity_mwh": 200000, "start_charge_mwh": $1, "final_charge_mwh": $2, $3,
 "charge_loss_percent": 5, "discharge_loss_percent": 5}
JSON
  code=0
  timeout 20 "$PROGRAM" prices.csv battery.json --minutes 5 > out 2> err || code=$?
  if [ "$code" != 1 ] || [ -s out ] || ! grep -qF "only gets to $4 MWh" err; then
    echo "from $1 to $2: expected to get to $4, but got exit code $code: $(cat err)"
    exit 1
  fi
}

awk 'BEGIN { print "price"; for (i = 0; i < 25920; i++) print (i * 7919 % 10007) / 100 }' > prices.csv
expect_out_of_reach 50000 200000 '"max_charge_mw": 50, "max_discharge_mw": 50' 152600.000000

# A year of negative prices that rise, with costs, is the slowest kind to search.
awk 'BEGIN { print "price"; for (i = -105120; i < 0; i++) print i / 1000 }' > prices.csv
costly='"max_charge_mw": 10, "max_discharge_mw": 9.5, "buy_fee_per_mwh": -30,
  "wear_cost_per_mwh": 1, "high_charge_mwh": 0, "high_charge_cost_per_mwh_hour": 0.01'
expect_out_of_reach 50000 200000 "$costly" 133220.000000
expect_out_of_reach 200000 0 "$costly" 112400.000000
