import random
import ./battery { PerMwh, Percent, Thousandths }
import ./forecast { Price }
import ./helpers { priced }

const lossless = Battery {
  capacity_mwh: 10,
  start_charge_mwh: 0,
  final_charge_mwh: 0,
  max_charge_mw: 10,
  max_discharge_mw: 10,
  charge_loss_percent: 0,
  discharge_loss_percent: 0,
}

const lossy = Battery { ..lossless, charge_loss_percent: 20, discharge_loss_percent: 50 }

// These give a power to six places.
fn charge(mw: Reading) -> Action { :charge(mw.units) }
fn discharge(mw: Reading) -> Action { :discharge(mw.units) }

fn plan_at(battery: Battery, minutes: Minutes, prices: [Price]) -> Plan {
  make(battery, minutes, priced(prices))
}

fn actions(battery: Battery, prices: [Price]) -> List<Action> {
  plan = plan_at(battery, 60, prices)
  expect plan.power_places == 6
  plan.rows.map(row => row.action)
}

test "buys low and sells high, with a loss each way" {
  expect plan_at(lossy, 60, [10, 20, 100]) == Plan {
    minutes: 60,
    rows: [
      Row { action: charge(10), charge_mwh: 8, cash: -100 },
      Row { action: charge(2.5), charge_mwh: 10, cash: -50 },
      Row { action: discharge(5), charge_mwh: 0, cash: 500 },
    ],
    profit: 350,
    power_places: 6,
  }
}

test "passes up a gap that only just covers the losses, and takes the next larger one" {
  expect actions(lossy, [40, 100]) == [:idle, :idle]
  expect actions(lossy, [40, 100.0001]) == [charge(10), discharge(4)]
}

// Storing a MWh buys 1.25, at 40 and a fee of 4. Taking it out wears 10, and sells half at a fee
// of 6.
test "passes up a gap that only just covers the losses and costs, and takes the next larger one" {
  battery = Battery { ..lossy, wear_cost_per_mwh: 10, buy_fee_per_mwh: 4, sell_fee_per_mwh: 6 }
  expect actions(battery, [40, 136]) == [:idle, :idle]
  expect actions(battery, [40, 136.0001]) == [charge(10), discharge(4)]
  expect plan_at(battery, 60, [40, 200]) == Plan {
    minutes: 60,
    rows: [
      Row { action: charge(10), charge_mwh: 8, cash: -400, fees: 40 },
      Row { action: discharge(4), charge_mwh: 0, cash: 800, fees: 24, wear: 80 },
    ],
    totals: Totals {
      bought_kwh: 10_000,
      sold_kwh: 4000,
      full_cycles: 0.8,
      cash: 400,
      fees: 64,
      wear: 80,
    },
    profit: 256,
    power_places: 6,
  }
}

test "a full battery can't earn credits by charging and discharging at once" {
  battery = Battery {
    ..lossless,
    start_charge_mwh: 10,
    final_charge_mwh: 10,
    buy_fee_per_mwh: -100,
    sell_fee_per_mwh: -100,
  }

  expect actions(battery, [50]) == [:idle]
  expect actions(battery, [50, 50]) == [discharge(10), charge(10)]
}

// Each minute costs a sixth of a cent.
test "a battery that can't move still pays for a high charge, exactly" {
  battery = Battery {
    ..lossless,
    start_charge_mwh: 10,
    final_charge_mwh: 10,
    max_discharge_mw: 0,
    high_charge_mwh: 0,
    high_charge_cost_per_mwh_hour: 0.01,
  }

  (rows, wear): (Int, Money) = each((3, 0), (4, 0.01), (9, 0.02), (15, 0.02), (600, 1))
  plan = plan_at(battery, 1, List.filled(rows, Price(5)))
  expect plan.rows.all(row => row.wear == 0)
  expect plan.totals?.wear == wear and plan.profit == -wear
}

test "a battery with no capacity makes no cycles" {
  battery = Battery { ..lossy, capacity_mwh: 0, wear_cost_per_mwh: 0 }
  expect plan_at(battery, 60, [-10, 100]).totals
    == Totals { bought_kwh: 0, sold_kwh: 0, full_cycles: 0, cash: 0, fees: 0, wear: 0 }
}

// Exactly, these are 0.0025 MWh sold, 0.125 cycles, cash of 0.025, fees of 0.015, wear of 0.005 and
// a profit of 0.005.
test "each total is rounded once, with a tie going to the even digit" {
  battery = Battery {
    ..lossy,
    capacity_mwh: 0.04,
    start_charge_mwh: 0.005,
    wear_cost_per_mwh: 1,
    sell_fee_per_mwh: 6,
  }

  plan = plan_at(battery, 60, [10])
  expect plan.totals
    == Totals { bought_kwh: 0, sold_kwh: 2, full_cycles: 0.12, cash: 0.02, fees: 0.02, wear: 0 }
  expect plan.profit == 0
}

// It buys 1.111… MWh, and at this fee, six places miss by 11 cents, and seven by just one.
test "a power gets more places if six would miss the fees" {
  battery = Battery { ..lossless, final_charge_mwh: 1, charge_loss_percent: 10 }
  expect plan_at(battery, 60, [1]).power_places == 6
  expect plan_at(Battery { ..battery, buy_fee_per_mwh: 1_000_000 }, 60, [1]).power_places == 7
}

test "rests when prices are flat, even with no losses" {
  price: Price = each(-5, 0, 5)
  expect actions(lossless, [price, price, price]) == [:idle, :idle, :idle]
}

test "waits as long as it can when prices are tied" {
  expect actions(lossless, [10, 10, 50, 50]) == [:idle, charge(10), :idle, discharge(10)]
}

test "of a charge and a discharge that tie and move the same energy, the discharge goes first" {
  battery = Battery {
    ..lossless,
    capacity_mwh: 18,
    start_charge_mwh: 8,
    final_charge_mwh: 8,
    max_discharge_mw: 2,
    discharge_loss_percent: 50,
  }

  expect actions(battery, [-40, -40]) == [discharge(2), charge(4)]
}

// Either order earns 240. Charging at 3 MW stores 3 MWh, and discharging at 2 MW gives up 4.
test "a tie goes to the smaller change in stored energy, and not to the lower power" {
  battery = Battery {
    ..lossless,
    start_charge_mwh: 5,
    final_charge_mwh: 4,
    max_charge_mw: 3,
    discharge_loss_percent: 50,
  }

  expect actions(battery, [-240, -240]) == [charge(3), discharge(2)]
}

test "a full battery can't earn from one negative price by burning energy" {
  full = Battery { ..lossy, start_charge_mwh: 10, final_charge_mwh: 10 }
  expect actions(full, [-1000]) == [:idle]
  expect actions(full, [-1000, -1000]) == [discharge(4), charge(10)]
}

test "the final charge is met exactly, even at a loss" {
  expect plan_at(Battery { ..lossless, final_charge_mwh: 3 }, 60, [50]).profit == -150
  expect plan_at(Battery { ..lossless, final_charge_mwh: 3 }, 60, [-50]).profit == 150
}

// A twelfth of a MWh is no whole number of Wh, so a search on a decimal grid would fall short.
test "a final charge that takes every interval at full power is reached" {
  filling = Battery { ..lossless, final_charge_mwh: 10 }
  expect plan_at(filling, 5, List.filled(12, Price(6))).profit == -60
  expect plan_at(filling, 5, List.filled(11, Price(6))) fails Error.unreachable(9.166666)

  emptying = Battery { ..lossless, start_charge_mwh: 10 }
  expect plan_at(emptying, 5, List.filled(12, Price(6))).profit == 60
  expect plan_at(emptying, 5, List.filled(11, Price(6))) fails Error.unreachable(0.833334)
}

test "a miss by less than a Wh doesn't print as the final charge" {
  // These store 0.9999 kWh, and give up 1.9996 kWh.
  filling = Battery {
    ..lossless,
    final_charge_mwh: 0.001,
    max_charge_mw: 0.001,
    charge_loss_percent: 0.01,
  }

  expect plan_at(filling, 60, [1]) fails Error.unreachable(0.000999)

  emptying = Battery {
    ..lossless,
    start_charge_mwh: 0.002,
    max_discharge_mw: 0.001,
    discharge_loss_percent: 49.99,
  }

  expect plan_at(emptying, 60, [1]) fails Error.unreachable(0.000001)
}

test "a battery with no room or no power rests" {
  battery = each(
    Battery { ..lossy, capacity_mwh: 0 },
    Battery { ..lossy, max_charge_mw: 0 },
    Battery { ..lossy, max_discharge_mw: 0 },
  )

  expect actions(battery, [-10, 100]) == [:idle, :idle]
}

test "a power gets more places if six would miss the charge" {
  leaky = Battery { ..lossless, start_charge_mwh: 0.004, discharge_loss_percent: 99.99 }
  expect plan_at(leaky, 60, [1]) == Plan {
    minutes: 60,
    rows: [Row { action: :discharge(4), charge_mwh: 0, cash: 0 }],
    profit: 0,
    power_places: 7,
  }
}

// It buys 1.111… MWh, and at this price, a tenth of a Wh is worth 20 cents.
test "a power gets more places if six would miss the profit" {
  battery = Battery { ..lossless, final_charge_mwh: 1, charge_loss_percent: 10 }
  expect plan_at(battery, 60, [2_000_000]) == Plan {
    minutes: 60,
    rows: [Row { action: :charge(111_111_111), charge_mwh: 1, cash: -2_222_222.22 }],
    profit: -2_222_222.22,
    power_places: 8,
  }
}

// Full power stores 0.9999 kWh, which leaves a tenth of a Wh for the other hour.
test "a power gets more places if six would show it as zero" {
  battery = Battery {
    ..lossless,
    final_charge_mwh: 0.001,
    max_charge_mw: 0.001,
    charge_loss_percent: 0.01,
  }

  plan = plan_at(battery, 60, [1, 2])
  expect plan.power_places == 7
  expect plan.rows.map(row => row.action) == [:charge(10_000), :charge(1)]
}

// Each cycle buys 11.111… MWh, so at six places, each would store a tenth of a Wh too little.
test "a power gets more places if its rounding would add up over many rows" {
  battery = Battery { ..lossless, max_charge_mw: 20, charge_loss_percent: 10 }
  (cycles, places) = each((9, 6), (11, 7), (99, 7), (101, 8))
  prices = List.filled_by(2 * cycles, at => Price(at % 2))
  expect plan_at(battery, 60, prices).power_places == places
}

test "the most extreme batteries get a plan at every price that can be counted" {
  capacity: battery.Amount = each(0.001, 499_999.999)
  top_mw: battery.Amount = each(0.001, 500_000)
  extreme = Battery {
    ..lossless,
    capacity_mwh: capacity,
    max_charge_mw: top_mw,
    max_discharge_mw: top_mw,
    charge_loss_percent: each(0.01, 99.99),
    discharge_loss_percent: each(0.01, 99.99),
  }

  minutes = each(1, 7, 1_000_000_007, Int.max_value())
  for bits in 0..=62 {
    price = Price.units(1 << bits)
    prices = [-price, price, -price, price]
    if Scale { battery: extreme, minutes }.can_count(priced(prices)) {
      expect plan_at(extreme, minutes, prices).rows[0].action is :charge(_)
    }
  }
}

// Doubles the price and fees until they're refused, beside the largest cost of a high charge that's
// under half of the limit. Then the last plan is as near to an overflow as any can be.
test "the most extreme batteries get a plan at every cost that can be counted" {
  capacity: battery.Amount = each(0.001, 499_999.999)
  minutes = each(1, 1_000_000_007, Int.max_value())
  most_high_charge_cost = i128(500_000_000_000) * 10_000 * 1000 * 60 / 4 / capacity.units / minutes
  extreme = Battery {
    ..lossless,
    capacity_mwh: capacity,
    max_charge_mw: 500_000,
    max_discharge_mw: 500_000,
    charge_loss_percent: each(0.01, 99.99),
    discharge_loss_percent: each(0.01, 99.99),
    wear_cost_per_mwh: 100_000,
    high_charge_mwh: each(0, capacity - 0.001),
    high_charge_cost_per_mwh_hour: PerMwh.units(Int(min(most_high_charge_cost, 10_000_000_000))),
  }

  (price_sign, buy_sign, sell_sign) = each((1, 0, 0), (0, 1, 0), (0, 0, 1), (1, -1, 1), (1, 1, 1))
  for bits in 0..=62 {
    intervals = [-1, 1, -1, -1].map(side => Interval {
      time: "",
      price: Price.units(side * price_sign * (1 << bits)),
      buy_fee: Price.units(side * buy_sign * (1 << bits)),
      sell_fee: Price.units(side * sell_sign * (1 << bits)),
    })

    if Scale { battery: extreme, minutes }.can_count(intervals) {
      expect make(extreme, minutes, intervals).profit >= 0
    } else {
      expect bits > 0 and make(extreme, minutes, intervals) fails Error.too_much_money
    }
  }
}

// Each of the ten discharges leaves a little behind, which then ages for fifty very long intervals.
test "the cost of a high charge can take more places than any price does" {
  battery = Battery {
    ..lossless,
    capacity_mwh: 0.001,
    discharge_loss_percent: 99.99,
    high_charge_mwh: 0,
    high_charge_cost_per_mwh_hour: 0.0001,
  }

  prices =
    List.filled_by(50, at => Price(if at < 20 and at % 2 == 0 { -16_000_000_000_000 } else { 0 }))
  places = List.filled_by(
    20,
    less => plan_at(battery, Int.max_value() - less * 999_999_937, prices).power_places,
  )
  expect places.max() == 39
}

test "prices beyond the search's arithmetic are refused" {
  expect plan_at(lossless, 60, [1, 900_000_000_000_000]) fails Error.too_much_money
}

fn without_costs(battery: Battery) -> Battery {
  Battery {
    ..battery,
    wear_cost_per_mwh: none,
    high_charge_mwh: none,
    high_charge_cost_per_mwh_hour: none,
    buy_fee_per_mwh: none,
    sell_fee_per_mwh: none,
  }
}

// Raises the prices until they're refused, so that the last plan is within half of the limit.
test "no battery or price overflows the search" (battery: Battery, minutes: Minutes, seed: u32) {
  var rng = random.new(seed)
  shape = List.filled_by(1 + rng.below(6), _ => rng.below(7) - 3)
  planned = each(battery, without_costs(battery))
  for bits in 0..=61 {
    _ = plan_at(planned, minutes, shape.map(height => Price.units(height * (1 << bits)))) catch _ {}
  }
}

fn random_battery(edit rng: random.Rng) -> Battery {
  capacity = rng.below(400_000)
  Battery {
    capacity_mwh: Thousandths.units(capacity),
    start_charge_mwh: Thousandths.units(rng.below(capacity + 1)),
    final_charge_mwh: Thousandths.units(rng.below(capacity + 1)),
    max_charge_mw: Thousandths.units(rng.below(200_000)),
    max_discharge_mw: Thousandths.units(rng.below(200_000)),
    charge_loss_percent: Percent.units(rng.below(5000)),
    discharge_loss_percent: Percent.units(rng.below(5000)),
  }
}

// Gives each cost to about half of the batteries.
fn with_random_costs(battery: Battery, edit rng: random.Rng) -> Battery {
  var costly = Battery {
    ..battery,
    wear_cost_per_mwh: PerMwh.units(rng.below(2) * rng.below(400_000)),
  }

  if rng.below(2) == 0 {
    costly.buy_fee_per_mwh = PerMwh.units(random_fee(edit rng).units)
  }

  if rng.below(2) == 0 {
    costly.sell_fee_per_mwh = PerMwh.units(random_fee(edit rng).units)
  }

  if rng.below(2) == 0 { return costly }
  Battery {
    ..costly,
    high_charge_mwh: Thousandths.units(rng.below(battery.capacity_mwh.units + 1)),
    high_charge_cost_per_mwh_hour: PerMwh.units(rng.below(400_000)),
  }
}

fn random_fee(edit rng: random.Rng) -> Price { Price.units(rng.below(800_001) - 400_000) }

fn random_intervals(edit rng: random.Rng) -> List<Interval> {
  (has_buy_fees, has_sell_fees) = (rng.below(2) == 0, rng.below(2) == 0)
  List.filled_by(1 + rng.below(6), _ => Interval {
    time: "",
    price: Price.units(rng.below(4_000_001) - 2_000_000),
    buy_fee: if has_buy_fees { random_fee(edit rng) } else { none },
    sell_fee: if has_sell_fees { random_fee(edit rng) } else { none },
  })
}

// What each action does, worked out in floats from the meaning of the battery's fields.
data Physics { battery: Battery, hours: F64 }

fn Physics.stored(self, bought: F64) -> F64 {
  bought * (1.0 - F64(@battery.charge_loss_percent) / 100.0)
}

fn Physics.drawn(self, sold: F64) -> F64 {
  sold / (1.0 - F64(@battery.discharge_loss_percent) / 100.0)
}

fn Physics.fees(self, interval: Interval, bought: F64, sold: F64) -> F64 {
  bought * (F64(@battery.buy_fee_per_mwh else 0) + F64(interval.buy_fee else 0))
    + sold * (F64(@battery.sell_fee_per_mwh else 0) + F64(interval.sell_fee else 0))
}

fn Physics.wear(self, sold: F64, ending_charge: F64) -> F64 {
  excess = max(ending_charge - F64(@battery.high_charge_mwh else 0), 0.0)
  @drawn(sold) * F64(@battery.wear_cost_per_mwh else 0)
    + excess * @hours * F64(@battery.high_charge_cost_per_mwh_hour else 0)
}

// Returns the MWh that the row buys and sells.
fn Physics.metered(self, row: Row, places: Places) -> (F64, F64) {
  per_mw = F64(10.pow(places))
  match row.action {
    :idle => (0.0, 0.0)
    :charge(count) => (F64(Int(count)) / per_mw * @hours, 0.0)
    :discharge(count) => (0.0, F64(Int(count)) / per_mw * @hours)
  }
}

// The MWh at the meter and the money, for some intervals.
data Flows { bought: F64 = 0.0, sold: F64 = 0.0, cash: F64 = 0.0, fees: F64 = 0.0, wear: F64 = 0.0 }

fn Flows.add(edit self, other: Flows) {
  @bought += other.bought
  @sold += other.sold
  @cash += other.cash
  @fees += other.fees
  @wear += other.wear
}

fn expect_within_one(printed: F64, followed: F64, last_place: F64) {
  expect (printed - followed).abs() <= last_place * 1.000001
}

// The most that rounding a power changes an interval's cash by: half of its last place, for at most
// two hours, at a price of at most 200.
const cash_slack = 0.0002

// Holds each printed power through its row's intervals, and checks every limit and figure. `charge`
// never looks at a printed charge, so it keeps every earlier row's error.
fn Physics.follow(self, intervals: [Interval], plan: Plan) {
  var first = 0, charge = F64(@battery.start_charge_mwh), printed_charge = charge, all = Flows {}
  for row in plan.rows {
    (bought, sold) = @metered(row, plan.power_places)
    expect 0.0 <= bought <= F64(@battery.max_charge_mw) * @hours
    expect 0.0 <= sold <= F64(@battery.max_discharge_mw) * @hours
    expect plan.in_blocks() or row.span == 1

    rise = @stored(bought) - @drawn(sold)
    var own = Flows {}
    for interval in intervals[first..first + row.span] {
      charge += rise
      cash = (sold - bought) * F64(interval.price)
      fees = @fees(interval, bought, sold)
      own.add(Flows { bought, sold, cash, fees, wear: @wear(sold, charge) })
    }

    expect (printed_charge + rise * F64(row.span) - F64(row.charge_mwh)).abs() <= 0.000003
    printed_charge = F64(row.charge_mwh)
    expect 0.0 <= printed_charge <= F64(@battery.capacity_mwh)
    expect_within_one(printed_charge, charge, 0.000001)
    expect_within_one(F64(row.cash), own.cash, 0.01)
    expect_within_one(F64(row.fees), own.fees, 0.01)
    expect_within_one(F64(row.wear), own.wear, 0.01)

    // A power that isn't an average only misses by its rounding.
    if row.span == 1 {
      expect (F64(row.cash) - own.cash).abs() <= 0.005 + cash_slack
    }

    all.add(own)
    first += row.span
  }

  expect first == intervals.size and printed_charge == F64(@battery.final_charge_mwh)
  @expect_totals(plan, all)
}

fn Physics.expect_totals(self, plan: Plan, all: Flows) {
  expect_within_one(F64(plan.profit), all.cash - all.fees - all.wear, 0.01)
  if plan.totals is some(totals) {
    capacity = F64(@battery.capacity_mwh)
    cycles = if capacity == 0.0 { 0.0 } else { @drawn(all.sold) / capacity }
    expect_within_one(F64(Int(totals.bought_kwh)) / 1000.0, all.bought, 0.001)
    expect_within_one(F64(Int(totals.sold_kwh)) / 1000.0, all.sold, 0.001)
    expect_within_one(F64(totals.full_cycles), cycles, 0.01)
    expect_within_one(F64(totals.cash), all.cash, 0.01)
    expect_within_one(F64(totals.fees), all.fees, 0.01)
    expect_within_one(F64(totals.wear), all.wear, 0.01)
  } else if not plan.in_blocks() {
    expect (F64(plan.profit) - all.cash).abs() <= 0.005 + cash_slack * F64(plan.rows.size)
  }
}

// The most profit from this charge, with real-valued energy. Some best plan is a corner of a linear
// program, and at a corner each charge is a whole number of full-power moves from empty, full, the
// start, the end or the high level. So this tries every move between those charges.
fn Physics.most_profit(self, intervals: [Interval]) -> F64? {
  rise = @stored(F64(@battery.max_charge_mw) * @hours)
  fall = @drawn(F64(@battery.max_discharge_mw) * @hours)
  capacity = F64(@battery.capacity_mwh)
  start = F64(@battery.start_charge_mwh)
  end = F64(@battery.final_charge_mwh)
  slack = 1e-9

  var charges = List<F64>()
  for anchor in [0.0, capacity, start, end, F64(@battery.high_charge_mwh else 0)] {
    for rises in 0..=intervals.size {
      for falls in 0..=intervals.size - rises {
        shift = F64(rises) * rise - F64(falls) * fall
        charges.extend([anchor + shift, anchor - shift])
      }
    }
  }

  charges.retain(charge => -slack <= charge <= capacity + slack)
  var reached: List<(F64, F64)> = [(start, 0.0)]
  for interval in intervals {
    reached = charges.filter_map(after => {
      profits = reached.filter_map(((before, profit)) => {
        move = after - before
        if move > rise + slack or -move > fall + slack { return none }
        (bought, sold) = (max(move, 0.0) / @stored(1.0), max(-move, 0.0) / @drawn(1.0))
        costs = @fees(interval, bought, sold) + @wear(sold, after)
        profit + (sold - bought) * F64(interval.price) - costs
      })

      (after, try profits.max_by(profit => profit))
    })
  }

  reached.first_where(((charge, _)) => (charge - end).abs() <= slack).map(((_, profit)) => profit)
}

test "a plan obeys physics, and earns what a search in floats does" (seed: u32) {
  var rng = random.new(seed)
  battery = random_battery(edit rng)
  minutes = 1 + rng.below(120)
  prices = List.filled_by(1 + rng.below(7), _ => Price.units(rng.below(4_000_001) - 2_000_000))
  physics = Physics { battery, hours: F64(minutes) / 60.0 }
  if physics.most_profit(priced(prices)) is some(most) {
    plan = plan_at(battery, minutes, prices)
    expect plan.rows.size == prices.size and plan.totals is none
    physics.follow(priced(prices), plan)
    expect (F64(plan.profit) - most).abs() <= 0.005001
  } else {
    expect plan_at(battery, minutes, prices) fails Error.unreachable(_)
  }
}

test "a plan accounts for every cost, and leaves what a search in floats does" (seed: u32) {
  var rng = random.new(seed)
  plain = random_battery(edit rng)
  battery = with_random_costs(plain, edit rng)
  minutes = 1 + rng.below(120)
  intervals = random_intervals(edit rng)
  physics = Physics { battery, hours: F64(minutes) / 60.0 }
  if physics.most_profit(intervals) is some(most) {
    plan = make(battery, minutes, intervals)
    expect plan.totals is not none
    physics.follow(intervals, plan)
    expect (F64(plan.profit) - most).abs() <= 0.005001
  } else {
    expect make(battery, minutes, intervals) fails Error.unreachable(_)
    expect plan_at(plain, minutes, intervals.map(each => each.price)) fails Error.unreachable(_)
  }
}

// So few prices make ties common.
type FewPrices = Int where -2 <= it <= 2

test "costs of zero give the same moves as no costs" (seed: u32, heights: List<FewPrices>) {
  var rng = random.new(seed)
  drawn = random_battery(edit rng)
  plain = Battery { ..drawn, final_charge_mwh: drawn.start_charge_mwh }
  free = Battery {
    ..plain,
    wear_cost_per_mwh: 0,
    high_charge_mwh: Thousandths.units(rng.below(plain.capacity_mwh.units + 1)),
    high_charge_cost_per_mwh_hour: 0,
    buy_fee_per_mwh: 0,
    sell_fee_per_mwh: 0,
  }

  intervals = priced(heights.map(height => Price(height * 20)))
  before = make(plain, 60, intervals)
  after = make(free, 60, intervals.map(each => Interval { ..each, buy_fee: 0, sell_fee: 0 }))
  expect after.rows.map(row => row.charge_mwh) == before.rows.map(row => row.charge_mwh)
  expect after.profit == before.profit and after.totals?.cash == before.profit
}

fn blocks_at(battery: Battery, prices: [Price]) -> Plan {
  make(battery, 60, priced(prices), in_blocks: true)
}

// It takes an hour and a half to fill or to empty.
const slow = Battery { ..lossless, capacity_mwh: 15 }

test "a block has its intervals' average power, their last charge and all their cash" {
  expect blocks_at(slow, [10, 10, 40, 50, 80, 80]) == Plan {
    layout: :in_blocks(:whole_runs),
    minutes: 60,
    rows: [
      Row { span: 2, action: charge(7.5), charge_mwh: 15, cash: -150 },
      Row { span: 2, action: :idle, charge_mwh: 15, cash: 0 },
      Row { span: 2, action: discharge(7.5), charge_mwh: 0, cash: 1200 },
    ],
    profit: 1050,
    power_places: 6,
  }
}

// Holding 7.5 MW through both of the first two hours would cost 225.
test "a run is cut if its average power wouldn't give its cash, and the other runs aren't" {
  expect blocks_at(slow, [10, 20, 80, 80]).rows == [
    Row { action: charge(10), charge_mwh: 10, cash: -100 },
    Row { action: charge(5), charge_mwh: 15, cash: -100 },
    Row { span: 2, action: discharge(7.5), charge_mwh: 0, cash: 1200 },
  ]
}

// At these second prices, the average costs 0.005, 0.01 and 0.015 more than the plan.
test "a run stays whole if its average power misses by no more than a cent" {
  (price, rows): (Price, Int) = each((10.002, 2), (10.004, 2), (10.006, 3))
  expect blocks_at(slow, [10, price, 80, 80]).rows.size == rows
}

test "runs that each miss by half a cent are cut once that adds up to too much" {
  (cycles, rows_in_each) = each((2, 2), (3, 3))
  day: [Price; 4] = [10, 10.002, 80, 80]
  prices = List.filled_by(4 * cycles, at => day[at % 4])
  expect blocks_at(slow, prices).rows.size == cycles * rows_in_each
}

// At six places, the average would miss the charge by 2 Wh after six hours.
test "a block's power gets more places before its run is cut" {
  battery = Battery { ..lossless, capacity_mwh: 53, final_charge_mwh: 53 }
  prices: [Price; 6] = [10, 10, 10, 10, 10, each(10, 9.9999)]
  expect plan_at(battery, 60, prices).power_places == 6

  plan = blocks_at(battery, prices)
  expect plan.rows.map(row => row.action) == [:charge(88_333_333)] and plan.power_places == 7
}

// Each hour's cash is 0.005, its fees 0.015 and its wear 0.025.
test "a block's money is rounded once, with a tie going to the even digit" {
  (hours, cash, fees, wear): (Int, Money, Money, Money) =
    each((1, 0, 0.02, 0.02), (2, 0.01, 0.03, 0.05), (3, 0.02, 0.04, 0.08))
  battery = Battery {
    ..lossless,
    start_charge_mwh: Thousandths(hours),
    max_discharge_mw: 1,
    wear_cost_per_mwh: 0.025,
    sell_fee_per_mwh: 0.015,
  }

  expect blocks_at(battery, List.filled(hours, Price(0.005))).rows
    == [Row { span: hours, action: discharge(1), charge_mwh: 0, cash, fees, wear }]
}

// Runs need a battery that's slow to fill, and neighbours that often share a price or a fee.
test "blocks are the same plan, and holding their powers gives every figure" (seed: u32) {
  var rng = random.new(seed)
  battery = with_random_costs(random_battery(edit rng), edit rng)
  minutes = 1 + rng.below(60)
  choices = random_intervals(edit rng)
  var intervals = List<Interval>()
  for _ in 0..=rng.below(8) {
    intervals.grow_by(1 + rng.below(4), choices[rng.below(choices.size)])
  }

  plain = make(battery, minutes, intervals) catch error {
    expect make(battery, minutes, intervals, in_blocks: true) fails same and same == error
    return
  }

  joined = make(battery, minutes, intervals, in_blocks: true)
  expect joined.totals == plain.totals and joined.profit == plain.profit
  physics = Physics { battery, hours: F64(minutes) / 60.0 }
  physics.follow(intervals, joined)

  var first = 0
  for block in joined.rows {
    (bought, sold) = physics.metered(block, joined.power_places)
    for row in plain.rows[first..first + block.span] {
      (own_bought, own_sold) = physics.metered(row, plain.power_places)
      expect (own_bought > 0.0, own_sold > 0.0) == (bought > 0.0, sold > 0.0)
    }

    first += block.span
    expect block.charge_mwh == plain.rows[first - 1].charge_mwh
  }
}

// The battery takes two and a half intervals to fill, as nearly as its power allows. The price
// doubles until it's refused, and every other interval's may be a little higher.
test "the most extreme batteries get a plan in blocks whenever they get one without" {
  capacity: battery.Amount = each(0.005, 499_999.999)
  minutes = each(1, 1_000_000_007, Int.max_value())
  loss: battery.Loss = each(0.01, 99.99)
  top_kw = i128(capacity.units) * 24 * 10_000 / (10_000 - loss.units) / minutes
  extreme = Battery {
    capacity_mwh: capacity,
    start_charge_mwh: 0,
    final_charge_mwh: 0,
    max_charge_mw: Thousandths.units(Int(top_kw).clamp(1, 500_000_000)),
    max_discharge_mw: each(0.001, 500_000),
    charge_loss_percent: loss,
    discharge_loss_percent: each(0.01, 99.99),
    high_charge_mwh: 0,
    high_charge_cost_per_mwh_hour: each(0, 0.0001),
  }

  for bits in 0..=62 by 2 {
    intervals = priced(List.filled_by(6, at => {
      Price.units((if at < 3 { -1 } else { 1 }) * (1 << bits) + at % 2 * (bits % 4))
    }))

    if Scale { battery: extreme, minutes }.can_count(intervals) {
      joined = make(extreme, minutes, intervals, in_blocks: true)
      plain = make(extreme, minutes, intervals)
      expect joined.totals == plain.totals and joined.profit == plain.profit
    } else {
      expect make(extreme, minutes, intervals, in_blocks: true) fails Error.too_much_money
    }
  }
}
