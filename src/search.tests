import random

// Tries every move from every charge in every interval. It shares no code with the search.
fn most_profit(limits: Limits, rates: [Rates]) -> i128? {
  var best: List<i128?> = List.filled(limits.capacity + 1, none)
  best[limits.start] = 0
  for interval in rates {
    var next: List<i128?> = List.filled(limits.capacity + 1, none)
    for before in 0..=limits.capacity {
      so_far = best[before] else continue
      for after in max(before - limits.max_fall, 0)..=min(
        before + limits.max_rise,
        limits.capacity,
      ) {
        profit = so_far
          + interval.sell * max(before - after, 0)
          - interval.buy * max(after - before, 0)
          - interval.high_charge_rate * max(after - interval.high_charge, 0)
        next[after] = max(next[after] else profit, profit)
      }
    }

    best = next
  }

  best[limits.end]
}

// Follows a plan, checks it against every limit, and returns its profit.
fn follow(limits: Limits, rates: [Rates], moves: [Int]) -> i128 {
  expect moves.size == rates.size
  var charge = limits.start, profit: i128 = 0
  for interval, move in moves {
    charge += move
    expect -limits.max_fall <= move <= limits.max_rise and 0 <= charge <= limits.capacity
    profit += rates[interval].sell * max(-move, 0) - rates[interval].buy * max(move, 0)
    profit -= rates[interval].high_charge_rate * max(charge - rates[interval].high_charge, 0)
  }

  expect charge == limits.end
  profit
}

fn expect_best(limits: Limits, rates: [Rates]) {
  found = best_moves(limits, rates).map(moves => follow(limits, rates, moves))
  expect found == most_profit(limits, rates)
}

// A fifth of the energy is lost on a round trip.
fn lossy(prices: [Int]) -> List<Rates> {
  prices.map(price => Rates { buy: 5 * price, sell: 4 * price })
}

type Amount = Int where 0 <= it <= 12
type Rate = Int where -9 <= it <= 9

test "matches trying every move, for any rates" (
  sizes: [Amount; 3],
  max_rise: Amount,
  max_fall: Amount,
  rates: List<(Rate, Rate)>,
  high_charge_rate: Amount,
  high_charge: Amount,
) {
  paid = each(0, high_charge_rate)
  capacity = max(sizes[0], max(sizes[1], sizes[2]))
  expect_best(
    Limits { capacity, max_rise, max_fall, start: sizes[0], end: sizes[1] },
    rates.map(((buy, sell)) => Rates { buy, sell, high_charge_rate: paid, high_charge }),
  )
}

test "matches trying every move, through long runs of negative prices" (seed: u32) {
  var rng = random.new(seed)
  capacity = 20 + rng.below(80)
  limits = Limits {
    capacity,
    max_rise: 1 + rng.below(25),
    max_fall: 1 + rng.below(25),
    start: rng.below(capacity + 1),
    end: rng.below(capacity + 1),
  }

  var prices = List<Int>(), price = -50
  for _ in 0..40 {
    price += rng.below(31) - 15
    prices.push(price)
  }

  expect_best(limits, lossy(prices))

  (high_charge_rate, high_charge) = (1 + rng.below(20), rng.below(capacity + 1))
  expect_best(limits, lossy(prices).map(rates => Rates { ..rates, high_charge_rate, high_charge }))
}

const empty = Limits { capacity: 10, max_rise: 10, max_fall: 10, start: 0, end: 0 }

test "a gap is taken only if it more than covers the losses" {
  expect best_moves(empty, lossy([100, 124])) == [0, 0]
  expect best_moves(empty, lossy([100, 125])) == [0, 0]
  expect best_moves(empty, lossy([100, 126])) == [10, -10]
}

test "at a negative price, a full battery pays to make room, and is paid more to refill" {
  full = Limits { ..empty, start: 10, end: 10 }
  expect best_moves(full, lossy([-100])) == [0]
  expect best_moves(full, lossy([-100, -100])) == [-10, 10]
}

test "charge above the high level is only held if the gap more than pays for every interval" {
  (high_charge_rate, moves): (Int, List<Int>) = each((4, [10, 0, -10]), (5, [6, 0, -6]))
  rates = [(10, 0), (90, 0), (90, 20)].map(((buy, sell)) => Rates {
    buy,
    sell,
    high_charge_rate,
    high_charge: 6,
  })

  expect best_moves(empty, rates) == moves
}

test "there's no plan if the final charge is out of reach" {
  slow = Limits { ..empty, max_rise: 3, end: 9 }
  expect best_moves(slow, lossy([1, 1, 1])) == [3, 3, 3]
  expect best_moves(slow, lossy([1, 1])) is none
  expect best_moves(slow, []) is none
  expect best_moves(empty, []) == []
}

// Every list of moves that keeps the limits and ends at the final charge.
fn all_plans(limits: Limits, intervals: Int) -> List<List<Int>> {
  var plans: List<List<Int>> = [[]]
  for _ in 0..intervals {
    var longer = List<List<Int>>()
    for moves in plans {
      for move in -limits.max_fall..=limits.max_rise {
        if 0 <= limits.start + moves.sum() + move <= limits.capacity { longer.push(moves + [move]) }
      }
    }

    plans = longer
  }

  plans.filter(moves => limits.start + moves.sum() == limits.end)
}

// Sorts plans by most profit. Then, from the first interval on, it puts the smaller move first, and
// a discharge before a charge.
fn preference(limits: Limits, rates: [Rates], moves: [Int]) -> (i128, List<(Int, Bool)>) {
  (-follow(limits, rates, moves), moves.map(move => (move.abs(), move > 0)))
}

// So few rates and charges make ties common.
type FewUnits = Int where 0 <= it <= 4
type FewRates = Int where -3 <= it <= 1

test "of all the best plans, the search picks the one that the rule for ties does" (
  charges: [FewUnits; 2],
  max_rise: FewUnits,
  max_fall: FewUnits,
  pairs: [(FewRates, FewRates); 4],
  high_charge: FewUnits,
) {
  limits = Limits { capacity: 4, max_rise, max_fall, start: charges[0], end: charges[1] }
  high_charge_rate = each(0, 1)
  rates =
    pairs[..each(2..=4)].map(((buy, sell)) => Rates { buy, sell, high_charge_rate, high_charge })
  expect best_moves(limits, rates)
    == all_plans(limits, rates.size).min_by(moves => preference(limits, rates, moves))
}
