import ./helpers { priced }

const lossy = Battery {
  capacity_mwh: 400,
  start_charge_mwh: 100,
  final_charge_mwh: 0.001,
  max_charge_mw: 100,
  max_discharge_mw: 60,
  charge_loss_percent: 10,
  discharge_loss_percent: 25,
}

const scale = Scale { battery: lossy, minutes: 15 }

test "charges convert back unchanged" {
  limits = scale.limits()
  expect scale.mwh(limits.capacity) == 400
  expect scale.mwh(limits.start) == 100
  expect scale.mwh(limits.end) == 0.001
}

test "charging at 100 MW for 15 minutes buys 25 MWh and stores 22.5" {
  rise = scale.limits().max_rise
  expect scale.charging_mw(rise, 6) == 100_000_000
  expect scale.mwh(rise) == 22.5
  expect scale.money(scale.rates(priced([40])[0]).gain(rise, rise)) == -1000
  expect scale.money(scale.rates(priced([-40])[0]).gain(rise, rise)) == 1000
}

test "discharging at 60 MW for 15 minutes sells 15 MWh and gives up 20" {
  fall = scale.limits().max_fall
  expect scale.discharging_mw(fall, 6) == 60_000_000
  expect scale.mwh(fall) == 20
  expect scale.money(scale.rates(priced([40])[0]).gain(-fall, 0)) == 600
  expect scale.money(scale.rates(priced([-40])[0]).gain(-fall, 0)) == -600
}

test "a power is rounded to the places that are asked for" {
  kwh = scale.limits().end
  expect [6, 9].map(places => scale.charging_mw(kwh, places)) == [4444, 4_444_444]
  expect [6, 9].map(places => scale.discharging_mw(kwh, places)) == [3000, 3_000_000]
}

test "a move is no larger than the battery, however long the interval" {
  limits = Scale { battery: lossy, minutes: Int.max_value() }.limits()
  expect limits.max_rise == limits.capacity and limits.max_fall == limits.capacity
}

test "a trillion may be at stake, and no more" {
  // Filling it buys 250 MWh, which counts once for the battery and once for the move.
  battery = Battery { ..lossy, capacity_mwh: 225 }
  daily = Scale { battery, minutes: 1440 }
  expect daily.can_count(priced([each(2_000_000_000, -2_000_000_000)]))
  expect not daily.can_count(priced([each(2_000_000_000.0001, -2_000_000_000.0001)]))
  expect not daily.can_count(priced([2_000_000_000, 0.0001]))
  expect not daily.can_count(priced([Price.units(Int.min_value())]))
}

test "fees and wear are at stake too, in the dearer direction, and cancel no price" {
  // A full charge buys 250 MWh, and a full discharge takes out 225 and sells 168.75.
  battery = Battery { ..lossy, capacity_mwh: 225 }
  buying = Battery { ..battery, buy_fee_per_mwh: each(1_000_000, -1_000_000) }
  expect Scale { battery: buying, minutes: 1440 }.can_count(priced([1_999_000_000]))
  expect not Scale { battery: buying, minutes: 1440 }.can_count(priced([1_999_000_000.0001]))

  // That's 393,750,000 for a discharge, and a trillion is between 2,539 and 2,540 of them.
  selling = Battery {
    ..battery,
    wear_cost_per_mwh: 1_000_000,
    sell_fee_per_mwh: each(1_000_000, -1_000_000),
  }

  expect Scale { battery: selling, minutes: 1440 }.can_count(priced(List.filled(2538, Price(0))))
  expect not Scale { battery: selling, minutes: 1440 }.can_count(
    priced(List.filled(2539, Price(0)))
  )
}

test "the cost of a high charge is at stake on the whole capacity, in every interval" {
  battery = Battery { ..lossy, high_charge_mwh: 399, high_charge_cost_per_mwh_hour: 1_000_000 }
  expect Scale { battery, minutes: 1250 * 60 }.can_count(priced([0, 0]))
  expect not Scale { battery, minutes: 1250 * 60 + 1 }.can_count(priced([0, 0]))
  expect not Scale { battery, minutes: Int.max_value() }.can_count(priced([0, 0]))
}
