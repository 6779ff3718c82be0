#!/bin/sh
# Tests the output and exit codes of the built program, $PROGRAM. It runs in an empty folder.
set -eu

# Runs a command, saves what it prints in the files out and err, and checks its exit code.
expect_exit() {
  expected_code=$1
  shift
  code=0
  "$@" > out 2> err || code=$?
  if [ "$code" != "$expected_code" ]; then
    echo "$*: expected exit code $expected_code, but got $code: $(cat err)"
    exit 1
  fi
}

expect_text() {
  grep -qF -- "$2" "$1" || { echo "expected '$2' in $1, but got: $(cat "$1")"; exit 1; }
}

cat > battery.json <<'JSON'
{"capacity_mwh": 10, "start_charge_mwh": 0, "final_charge_mwh": 2, "max_charge_mw": 10,
 "max_discharge_mw": 10, "charge_loss_percent": 20, "discharge_loss_percent": 50}
JSON
printf 'price\n-10\n100\n' > prices.csv
cat > expected <<'PLAN'
time     price  action      power_mw  charge_mwh    cash
1     -10.0000  charge     10.000000    8.000000  100.00
2     100.0000  discharge   3.000000    2.000000  300.00

Expected profit: 400.00
PLAN
expect_exit 0 "$PROGRAM" prices.csv battery.json --minutes 60
diff expected out

expect_exit 1 "$PROGRAM" prices.csv battery.json --minutes 5
expect_text err "can't be reached"
test ! -s out

expect_exit 2 "$PROGRAM" missing battery.json --minutes 60
expect_text err 'no such file or folder'

if [ -w /dev/full ]; then
  expect_exit 3 sh -c '"$PROGRAM" prices.csv battery.json --minutes 60 > /dev/full'
  expect_text err 'the plan is incomplete'
fi

expect_exit 0 "$PROGRAM" --help
expect_text out usage
for name in wear_cost_per_mwh high_charge_mwh high_charge_cost_per_mwh_hour buy_fee_per_mwh \
  sell_fee_per_mwh --blocks --ignore-column; do
  expect_text out "$name"
done
