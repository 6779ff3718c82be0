#!/bin/sh
# Plans a year of five-minute intervals with the built program, $PROGRAM, with and without --blocks.
# Then it holds each block's power through its intervals, as the control room would.
set -eu

cat > battery.json <<'JSON'
{"capacity_mwh": 400.007, "start_charge_mwh": 13.371, "final_charge_mwh": 207.003,
 "max_charge_mw": 100.003, "max_discharge_mw": 97.111,
 "charge_loss_percent": 5.13, "discharge_loss_percent": 6.07,
 "wear_cost_per_mwh": 25.0007, "buy_fee_per_mwh": 8.1003,
 "high_charge_mwh": 320.001, "high_charge_cost_per_mwh_hour": 0.7001}
JSON

# Each price lasts half an hour, so some runs can be averaged and some have to be cut.
awk 'BEGIN {
  print "price,sell_fee_per_mwh"
  seed = 1
  for (i = 0; i < 105120; i++) {
    if (i % 6 == 0) {
      seed = (seed * 16807) % 2147483647
      price = 70 + 45 * sin(i * 6.283185307 / 288) + 40 * (seed / 2147483647 - 0.5)
    }
    printf "%.2f,%s\n", price, (i % 288 >= 216 ? -3.25 : 1.5)
  }
}' > prices.csv

"$PROGRAM" prices.csv battery.json --minutes 5 > plan
"$PROGRAM" prices.csv battery.json --minutes 5 --blocks > blocks
tail -n 8 plan > totals
tail -n 8 blocks | cmp - totals

# The tolerance is one in the last place, give or take awk's floats.
awk '
  function check(holds, what) { if (!holds) { print "line " FNR ": wrong " what; bad = 1; exit 1 } }
  function near(a, b, last_place) { return a - b <= last_place * 1.01 && b - a <= last_place * 1.01 }
  BEGIN { charge = 13.371 }
  FNR == 1 { next }
  FILENAME == "plan" && NF == 8 { price[$1] = $2; action[$1] = $3; power[$1] = $4; held[$1] = $5 }
  FILENAME == "blocks" && NF == 8 {
    check($1 == done + 1, "time")
    check($3 != action[done] || power[$1] != power[done], "cut between equal powers")
    cuts += $3 == action[done]
    bought = $3 == "charge" ? $4 / 12 : 0
    sold = $3 == "discharge" ? $4 / 12 : 0
    cash = fees = wear = 0
    for (left = $2; left > 0; left -= 5) {
      check(action[++done] == $3, "action")
      charge += bought * 0.9487 - sold / 0.9393
      cash += (sold - bought) * price[done]
      fees += bought * 8.1003 + sold * ((done - 1) % 288 >= 216 ? -3.25 : 1.5)
      wear += sold / 0.9393 * 25.0007 + (charge > 320.001 ? charge - 320.001 : 0) * 0.7001 / 12
    }
    averages += power[$1] != power[done]
    check(left == 0, "minutes")
    check($5 == held[done] && near($5, charge, 0.000001), "charge")
    check(near($6, cash, 0.01), "cash")
    check(near($7, fees, 0.01), "fees")
    check(near($8, wear, 0.01), "wear")
    profit += cash - fees - wear
  }
  /^Expected profit/ { printed = $3 }
  END {
    if (bad) exit 1
    check(done == 105120, "count of intervals")
    check(cuts > 0 && averages > 0, "mix of runs")
    check(printed > 0 && near(profit, printed, 0.01), "profit")
  }
' plan blocks
