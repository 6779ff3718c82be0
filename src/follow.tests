import ./helpers { priced }
import ./units { Cycles, Money, Reading }

const lossy = Battery {
  capacity_mwh: 20,
  start_charge_mwh: 2,
  final_charge_mwh: 0,
  max_charge_mw: 10,
  max_discharge_mw: 10,
  charge_loss_percent: 20,
  discharge_loss_percent: 50,
}

// Half an hour at 10 MW buys 5 MWh and stores 4. Half an hour at 6 MW sells 3 and gives up 6.
const exact = Plan {
  minutes: 30,
  rows: [
    Row { action: :charge(10_000_000), charge_mwh: 6, cash: -50 },
    Row { action: :idle, charge_mwh: 6, cash: 0 },
    Row { action: :discharge(6_000_000), charge_mwh: 0, cash: 300 },
  ],
  profit: 250,
  power_places: 6,
}

fn passes(plan: Plan) -> Bool { check(plan, lossy, priced([10, 40, 100])) }

test "each printed number may be off by one in its last place, and no more" {
  (at, error) = (each(0..3), each(-2..=2))
  var plan = exact
  match each("charge", "cash", "profit") {
    "charge" => plan.rows[at].charge_mwh += Reading.units(error)
    "cash" => plan.rows[at].cash += Money.units(error)
    else => plan.profit += Money.units(error)
  }

  expect passes(plan) == (error.abs() <= 1)
}

// The extra 2 W stores 0.8 Wh, and the missing 1 W leaves 1 Wh more.
test "errors that are each small enough can add up to too much" {
  var plan = exact
  plan.rows[0].action = :charge(10_000_002)
  expect passes(plan)
  plan.rows[2].action = :discharge(5_999_999)
  expect not passes(plan)
  plan.rows[0].action = exact.rows[0].action
  expect passes(plan)
}

test "a row can't charge or discharge at no power" {
  var plan = exact
  plan.rows[1].action = each(Action.charge(0), Action.discharge(0))
  expect not passes(plan)
}

expect not passes(Plan { ..exact, power_places: 7 })

// The first two rows each end 1 MWh above the high charge.
const costly = Battery {
  ..lossy,
  wear_cost_per_mwh: 7,
  high_charge_mwh: 5,
  high_charge_cost_per_mwh_hour: 3,
  buy_fee_per_mwh: 2,
  sell_fee_per_mwh: -1,
}

test "each cost and total may be off by one in its last place, and no more" {
  (at, error) = (each(0..3), each(-2..=2))
  var plan = Plan { ..exact, profit: 198 }
  plan.rows[0].fees = 10
  plan.rows[0].wear = 1.5
  plan.rows[1].wear = 1.5
  plan.rows[2].fees = -3
  plan.rows[2].wear = 42
  var totals = Totals {
    bought_kwh: 5000,
    sold_kwh: 3000,
    full_cycles: 0.3,
    cash: 250,
    fees: 7,
    wear: 45,
  }

  match each("row fees", "row wear", "bought", "sold", "cycles", "cash", "fees", "wear", "profit") {
    "row fees" => plan.rows[at].fees += Money.units(error)
    "row wear" => plan.rows[at].wear += Money.units(error)
    "bought" => totals.bought_kwh += error
    "sold" => totals.sold_kwh += error
    "cycles" => totals.full_cycles += Cycles.units(error)
    "cash" => totals.cash += Money.units(error)
    "fees" => totals.fees += Money.units(error)
    "wear" => totals.wear += Money.units(error)
    else => plan.profit += Money.units(error)
  }

  plan.totals = totals
  expect check(plan, costly, priced([10, 40, 100])) == (error.abs() <= 1)
}

// Each half hour at 10 MW buys 5 MWh, so the charge is 6 MWh, and then 10.
const joined = Plan {
  layout: :in_blocks(:whole_runs),
  minutes: 30,
  rows: [
    Row { span: 2, action: :charge(10_000_000), charge_mwh: 10, cash: -250 },
    Row { action: :discharge(10_000_000), charge_mwh: 0, cash: 500 },
  ],
  profit: 250,
  power_places: 6,
}

test "a row's power is held through each of its intervals, at that interval's price" {
  expect passes(joined)
  expect check(joined, lossy, priced([25, 25, 100]))
  expect not check(joined, lossy, priced([10, 10, 100]))
}

// The first row buys 5 MWh at a fee of 2 and 5 at 3. It ends its intervals 1 and 5 MWh too high.
test "a row pays the fees and the cost of a high charge in each of its intervals" {
  error = each(-2..=2)
  var intervals = priced([10, 40, 100])
  intervals[1].buy_fee = 1
  totals = Totals {
    bought_kwh: 10_000,
    sold_kwh: 5000,
    full_cycles: 0.5,
    cash: 250,
    fees: 20,
    wear: 79,
  }

  var plan = Plan { ..joined, totals, profit: 151 }
  plan.rows[0].fees = 25
  plan.rows[0].wear = 9
  plan.rows[1].fees = -5
  plan.rows[1].wear = 70
  match each("fees", "wear") {
    "fees" => plan.rows[0].fees += Money.units(error)
    else => plan.rows[0].wear += Money.units(error)
  }

  expect check(plan, costly, intervals) == (error.abs() <= 1)
}
