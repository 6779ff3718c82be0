import ./battery { Battery }
import ./forecast { Price }
import ./helpers { priced }

const lossless = Battery {
  capacity_mwh: 100,
  start_charge_mwh: 0,
  final_charge_mwh: 0,
  max_charge_mw: 100,
  max_discharge_mw: 100,
  charge_loss_percent: 0,
  discharge_loss_percent: 0,
}

// Takes the moves and the starting charge in MWh.
fn span_of(
  joining: Joining,
  moves: [Int],
  intervals: [Interval],
  battery: Battery = lossless,
  start: Int = 50,
) -> Span {
  scale = Scale { battery, minutes: 60 }
  per_mwh = scale.limits().capacity / 100
  first_span(joining, moves.map(mwh => mwh * per_mwh), intervals, scale, start * per_mwh)
}

test "a run ends where the action changes, or the plan does" {
  intervals = priced([10, 20, 30, 40])
  expect span_of(:whole_runs, [5, 9, 1, -1], intervals) == 3
  expect span_of(:whole_runs, [-5, -9, 0, -1], intervals) == 2
  expect span_of(:whole_runs, [0, 0, 0, 0], intervals) == 4
}

test "equal moves join at any prices, and unequal ones if their average has the same cash" {
  side = each(1, -1)
  (moves, prices, span): ([Int; 4], [Price; 4], Int) = each(
    ([9, 9, 9, 0], [10, 20, 30, 30], 3),
    ([5, 9, 9, 0], [20, 20, 20, 20], 3),
    ([9, 5, 9, 0], [10, 20, 30, 30], 3),
    ([5, 9, 9, 9], [20, 20, 20, 19.9999], 1),
    ([9, 9, 5, 9], [10, 15, 20, 20], 2),
    ([5, 9, 2, 9], [20, 20, 30, 10], 2),
  )

  expect span_of(:same_money, moves.map(move => move * side), priced(prices)) == span
}

test "only the fee for the run's own direction can cut it" {
  var buying = priced([20, 20]), selling = priced([20, 20])
  buying[0].buy_fee = 1
  selling[0].sell_fee = 1
  expect [buying, selling].map(fees => span_of(:same_money, [5, 9], fees)) == [1, 2]
  expect [buying, selling].map(fees => span_of(:same_money, [-5, -9], fees)) == [2, 1]
}

test "a price and a fee that cancel out still cut a run, since each is printed" {
  var intervals = priced([20, 21])
  intervals[0].buy_fee = 1
  expect span_of(:same_money, [5, 9], intervals) == 1
}

// The first interval ends at 55 MWh, or at 57 on average.
test "a run is cut if its average would pay more for a high charge" {
  (high, cost, span): (battery.Amount, battery.Cost, Int) =
    each((57, 1, 2), (56.999, 1, 1), (0, 1, 1), (0, 0, 2))
  costly = Battery { ..lossless, high_charge_mwh: high, high_charge_cost_per_mwh_hour: cost }
  expect span_of(:same_money, [5, 9], priced([20, 20]), costly) == span
}
