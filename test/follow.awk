# Holds each printed power of a plan through its row's intervals, and checks every limit and figure.
# It reads the battery, the forecast and the plan, in that order, and needs `minutes` and expect.awk.

function near(a, b, tolerance) { return a - b <= tolerance && b - a <= tolerance }

# The tolerance is one in the last place, give or take awk's floats.
function within_one(printed, followed, last_place) {
  return near(printed, followed, last_place * 1.01)
}

function expect_total(name, followed, last_place) {
  expect((name in total) && within_one(total[name], followed, last_place), name)
}

# A column that the forecast lacks counts as zero.
function cell_under(heading) { return (heading in column) ? cells[column[heading]] + 0 : 0 }

FILENAME == ARGV[1] {
  gsub(/[{}":,]/, " ")
  for (i = 1; i < NF; i += 2) battery[$i] = $(i + 1) + 0
  if (/_per_mwh/) has_costs = 1
  next
}

FILENAME == ARGV[2] && FNR == 1 {
  for (i = split($0, cells, ","); i > 0; i--) column[cells[i]] = i
  if (/_per_mwh/) has_costs = 1
  next
}

FILENAME == ARGV[2] {
  split($0, cells, ",")
  price[++intervals] = cell_under("price")
  buy_fee[intervals] = battery["buy_fee_per_mwh"] + cell_under("buy_fee_per_mwh")
  sell_fee[intervals] = battery["sell_fee_per_mwh"] + cell_under("sell_fee_per_mwh")
  next
}

FNR == 1 {
  in_blocks = $2 == "minutes"
  hours = minutes / 60
  share_in = 1 - battery["charge_loss_percent"] / 100
  share_out = 1 - battery["discharge_loss_percent"] / 100
  charge = printed_charge = battery["start_charge_mwh"]
  next
}

# `charge` comes from the printed powers alone, so it keeps every earlier row's error.
NF == (has_costs ? 8 : 6) {
  expect($3 == "idle" ? $4 == 0 : $4 > 0 && $4 <= battery["max_" $3 "_mw"], "power")
  bought = $3 == "charge" ? $4 * hours : 0
  sold = $3 == "discharge" ? $4 * hours : 0
  rise = bought * share_in - sold / share_out
  span = in_blocks ? $2 / minutes : 1
  expect(span >= 1 && span == int(span), "minutes")
  expect(in_blocks || $2 == price[done + 1], "price")

  cash = fees = wear = 0
  for (i = 0; i < span; i++) {
    done++
    charge += rise
    cash += (sold - bought) * price[done]
    fees += bought * buy_fee[done] + sold * sell_fee[done]
    wear += sold / share_out * battery["wear_cost_per_mwh"]
    above = charge - battery["high_charge_mwh"]
    if (above > 0) wear += above * battery["high_charge_cost_per_mwh_hour"] * hours
  }

  expect($5 >= 0 && $5 <= battery["capacity_mwh"], "range of charge")
  expect(span > 1 || near($5, printed_charge + rise, 0.0000011), "change of charge")
  expect(within_one($5, charge, 0.000001), "charge when followed from the start")
  expect(near($6, cash, 0.010001), "cash")
  expect(within_one($7, fees, 0.01), "fees")
  expect(within_one($8, wear, 0.01), "wear")

  printed_charge = $5
  all_bought += bought * span
  all_sold += sold * span
  all_cash += cash
  all_fees += fees
  all_wear += wear
  next
}

split($0, parts, ": ") == 2 { total[parts[1]] = parts[2] + 0; totals++ }

END {
  expect(done > 0 && done == intervals, "count of intervals")
  expect(printed_charge == battery["final_charge_mwh"], "final charge")
  expect(totals == (has_costs ? 7 : 1), "count of totals")
  expect_total("Expected profit", all_cash - all_fees - all_wear, 0.01)
  expect(total["Expected profit"] > 0, "sign of the profit")
  if (has_costs) {
    expect_total("Bought", all_bought, 0.001)
    expect_total("Sold", all_sold, 0.001)
    expect_total("Full cycles", all_sold / share_out / battery["capacity_mwh"], 0.01)
    expect_total("Cash", all_cash, 0.01)
    expect_total("Fees", all_fees, 0.01)
    expect_total("Wear", all_wear, 0.01)
  }
}
