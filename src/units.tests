import ./helpers { priced }

pub const lossy = Battery {
  capacity_mwh: 400,
  start_charge_mwh: 100,
  final_charge_mwh: 0.001,
  max_charge_mw: 100,
  max_discharge_mw: 60,
  charge_loss_percent: 10,
  discharge_loss_percent: 25,
}

const scale = Scale { battery: lossy, minutes: 15 }

test "charges convert back unchanged" {
  limits = scale.limits()
  expect scale.mwh(limits.capacity) == 400
  expect scale.mwh(limits.start) == 100
  expect scale.mwh(limits.end) == 0.001
}

test "charging at 100 MW for 15 minutes buys 25 MWh and stores 22.5" {
  rise = scale.limits().max_rise
  expect scale.charging_mw(rise, 6) == 100_000_000
  expect scale.mwh(rise) == 22.5
  expect scale.money(scale.rates(priced([40])[0]).gain(rise, rise)) == -1000
  expect scale.money(scale.rates(priced([-40])[0]).gain(rise, rise)) == 1000
}

test "discharging at 60 MW for 15 minutes sells 15 MWh and gives up 20" {
  fall = scale.limits().max_fall
  expect scale.discharging_mw(fall, 6) == 60_000_000
  expect scale.mwh(fall) == 20
  expect scale.money(scale.rates(priced([40])[0]).gain(-fall, 0)) == 600
  expect scale.money(scale.rates(priced([-40])[0]).gain(-fall, 0)) == -600
}

test "a power is rounded to the places that are asked for" {
  kwh = scale.limits().end
  expect [6, 9].map(places => scale.charging_mw(kwh, places)) == [4444, 4_444_444]
  expect [6, 9].map(places => scale.discharging_mw(kwh, places)) == [3000, 3_000_000]
}

test "a move is no larger than the battery, however long the interval" {
  limits = Scale { battery: lossy, minutes: Int.max_value() }.limits()
  expect limits.max_rise == limits.capacity and limits.max_fall == limits.capacity
}
