#!/bin/sh
# Plans a year of five-minute prices, about a quarter of them negative, with the built program,
# $PROGRAM. Then it follows the printed plan, and checks the limits and the profit.
set -eu

cat > battery.json <<'JSON'
{"capacity_mwh": 400.007, "start_charge_mwh": 13.371, "final_charge_mwh": 207.003,
 "max_charge_mw": 100.003, "max_discharge_mw": 97.111,
 "charge_loss_percent": 5.13, "discharge_loss_percent": 6.07}
JSON

awk 'BEGIN {
  print "price"
  seed = 1
  for (i = 0; i < 105120; i++) {
    seed = (seed * 16807) % 2147483647
    noise = 0.9 * noise + 28 * (seed / 2147483647 - 0.5)
    printf "%.2f\n", 30 + 45 * sin(i * 6.283185307 / 288) + noise
  }
}' > prices.csv

"$PROGRAM" prices.csv battery.json --minutes 5 > plan

# The tolerances allow for the rounding of the printed numbers. `followed` and `profit` come from the
# printed powers alone, and have to stay within a Wh and a cent all year, give or take awk's floats.
awk '
  function check(holds, what) { if (!holds) { print "line " NR ": wrong " what; bad = 1; exit 1 } }
  function near(a, b, tolerance) { return a - b <= tolerance && b - a <= tolerance }
  BEGIN { followed = charge = 13.371 }
  NR > 1 && NF == 6 {
    bought = $3 == "charge" ? $4 / 12 : 0
    sold = $3 == "discharge" ? $4 / 12 : 0
    check($4 >= 0 && $4 <= ($3 == "charge" ? 100.003 : $3 == "discharge" ? 97.111 : 0), "power")
    check($5 >= 0 && $5 <= 400.007, "range of charge")
    check(near(charge + bought * 0.9487 - sold / 0.9393, $5, 0.0000011), "charge")
    charge = $5
    followed += bought * 0.9487 - sold / 0.9393
    check(near(followed, $5, 0.00000101), "charge when followed from the start")
    check($3 == "idle" || $4 > 0, "power of zero")
    check(near((sold - bought) * $2, $6, 0.010001), "cash")
    profit += (sold - bought) * $2
    rows++
  }
  /^Expected profit/ { printed = $3 }
  END {
    if (bad) exit 1
    check(rows == 105120, "count of rows")
    check(charge == 207.003, "final charge")
    check(printed > 0 && near(profit, printed, 0.0101), "profit")
  }
' plan

# With the times of 2027 beside them, the prices get the same plan.
awk '
  BEGIN { split("31 28 31 30 31 30 31 31 30 31 30 31", days); month = day = 1 }
  NR == 1 { print "time,price"; next }
  {
    printf "2027-%02d-%02dT%02d:%02d+01:00,%s\n", month, day, minute / 60, minute % 60, $0
    minute = (minute + 5) % 1440
    if (minute == 0 && ++day > days[month]) { day = 1; month++ }
  }
' prices.csv > timed.csv
"$PROGRAM" timed.csv battery.json --minutes 5 > timed_plan
awk '{ $1 = ""; print }' plan > expected
awk '{ $1 = ""; print }' timed_plan | cmp - expected

# One row that's missing at the very end is noticed.
sed /2027-12-31T23:50/d timed.csv > gap.csv
code=0
"$PROGRAM" gap.csv battery.json --minutes 5 > out 2> err || code=$?
test "$code" = 2
test ! -s out
grep -q 'line 105120: the time is the wrong distance' err

# With every kind of cost, and a selling fee that's a credit in the evening, the printed powers
# give every printed figure to within one in its last place.
sed 's/}/, "wear_cost_per_mwh": 25.0007, "buy_fee_per_mwh": 8.1003, "sell_fee_per_mwh": 0.5,\
 "high_charge_mwh": 320.001, "high_charge_cost_per_mwh_hour": 0.7001}/' battery.json > costly.json
awk 'NR == 1 { print "price,sell_fee_per_mwh"; next }
  { print $0 "," ((NR - 2) % 288 >= 216 ? -3.25 : 1.5) }' prices.csv > fees.csv
"$PROGRAM" fees.csv costly.json --minutes 5 > costly_plan
awk '
  function check(printed, exact, last_place, what) {
    if (printed - exact > last_place * 1.01 || exact - printed > last_place * 1.01) {
      print "line " NR ": wrong " what
      bad = 1
      exit 1
    }
  }
  BEGIN { charge = 13.371 }
  NR > 1 && NF == 8 {
    bought = $3 == "charge" ? $4 / 12 : 0
    sold = $3 == "discharge" ? $4 / 12 : 0
    charge += bought * 0.9487 - sold / 0.9393
    fees = bought * 8.1003 + sold * (0.5 + (rows % 288 >= 216 ? -3.25 : 1.5))
    wear = sold / 0.9393 * 25.0007 + (charge > 320.001 ? charge - 320.001 : 0) * 0.7001 / 12
    check($5, charge, 0.000001, "charge")
    check($6, (sold - bought) * $2, 0.01, "cash")
    check($7, fees, 0.01, "fees")
    check($8, wear, 0.01, "wear")
    all_bought += bought
    all_sold += sold
    all_cash += (sold - bought) * $2
    all_fees += fees
    all_wear += wear
    rows++
  }
  /^Bought/ { check($2, all_bought, 0.001, "total bought"); totals++ }
  /^Sold/ { check($2, all_sold, 0.001, "total sold"); totals++ }
  /^Full cycles/ { check($3, all_sold / 0.9393 / 400.007, 0.01, "cycles"); totals++ }
  /^Cash/ { check($2, all_cash, 0.01, "total cash"); totals++ }
  /^Fees/ { check($2, all_fees, 0.01, "total fees"); totals++ }
  /^Wear/ { check($2, all_wear, 0.01, "total wear"); totals++ }
  /^Expected profit/ { check($3, all_cash - all_fees - all_wear, 0.01, "profit"); totals++ }
  END {
    if (bad) exit 1
    check(rows, 105120, 0, "count of rows")
    check(totals, 7, 0, "count of totals")
    check(charge, 207.003, 0.000001, "final charge")
  }
' costly_plan
