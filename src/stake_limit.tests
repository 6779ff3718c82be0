// Tests stake.stet, on both sides of the limit.
import ./battery { Battery }
import ./forecast { Price }
import ./helpers { priced }
import ./units { Scale, lossy }

test "a trillion may be at stake, and no more" {
  // Filling it buys 250 MWh, which counts once for the battery and once for the move.
  battery = Battery { ..lossy, capacity_mwh: 225 }
  daily = Scale { battery, minutes: 1440 }
  expect daily.can_count(priced([each(2_000_000_000, -2_000_000_000)]))
  expect not daily.can_count(priced([each(2_000_000_000.0001, -2_000_000_000.0001)]))
  expect not daily.can_count(priced([2_000_000_000, 0.0001]))
  expect not daily.can_count(priced([Price.units(Int.min_value())]))
}

test "fees and wear are at stake too, in the dearer direction, and cancel no price" {
  // A full charge buys 250 MWh, and a full discharge takes out 225 and sells 168.75.
  battery = Battery { ..lossy, capacity_mwh: 225 }
  buying = Battery { ..battery, buy_fee_per_mwh: each(1_000_000, -1_000_000) }
  expect Scale { battery: buying, minutes: 1440 }.can_count(priced([1_999_000_000]))
  expect not Scale { battery: buying, minutes: 1440 }.can_count(priced([1_999_000_000.0001]))

  // That's 393,750,000 for a discharge, and a trillion is between 2,539 and 2,540 of them.
  selling = Battery {
    ..battery,
    wear_cost_per_mwh: 1_000_000,
    sell_fee_per_mwh: each(1_000_000, -1_000_000),
  }

  expect Scale { battery: selling, minutes: 1440 }.can_count(priced(List.filled(2538, Price(0))))
  expect not Scale { battery: selling, minutes: 1440 }.can_count(
    priced(List.filled(2539, Price(0)))
  )
}

test "the cost of a high charge is at stake on the whole capacity, in every interval" {
  battery = Battery { ..lossy, high_charge_mwh: 399, high_charge_cost_per_mwh_hour: 1_000_000 }
  expect Scale { battery, minutes: 1250 * 60 }.can_count(priced([0, 0]))
  expect not Scale { battery, minutes: 1250 * 60 + 1 }.can_count(priced([0, 0]))
  expect not Scale { battery, minutes: Int.max_value() }.can_count(priced([0, 0]))
}
