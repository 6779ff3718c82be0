# What year.sh and year_in_blocks.sh share.
tests=$(dirname "$0")
minutes=5

costs='"wear_cost_per_mwh": 25.0007, "buy_fee_per_mwh": 8.1003,
 "high_charge_mwh": 320.001, "high_charge_cost_per_mwh_hour": 0.7001'

# Prints a four-hour battery, with any other fields that it's given.
battery() {
  cat <<JSON
{"capacity_mwh": 400.007, "start_charge_mwh": 13.371, "final_charge_mwh": 207.003,
 "max_charge_mw": 100.003, "max_discharge_mw": 97.111,
 "charge_loss_percent": 5.13, "discharge_loss_percent": 6.07${1:+, $1}}
JSON
}

# Runs one of this folder's awk programs on some files.
check_with() {
  checker=$1
  shift
  awk -v minutes="$minutes" -f "$tests/expect.awk" -f "$tests/$checker" "$@"
}
