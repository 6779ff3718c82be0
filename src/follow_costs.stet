// Follows a plan's fees, wear and totals.
part of follow

// What an action buys and sells at the meter, in MWh, over `per_mwh`.
spec fn bought(action: Action, minutes: Minutes) -> Int {
  if action is :charge(mw) { mw * minutes } else { 0 }
}

spec fn sold(action: Action, minutes: Minutes) -> Int {
  if action is :discharge(mw) { mw * minutes } else { 0 }
}

spec fn per_mwh(plan: Plan) -> Int { pow10(plan.power_places) * 60 }

// What an action pays in fees, in cents, over the denominator in `is_cash_right`.
spec fn fees_paid(action: Action, battery: Battery, minutes: Minutes) -> Int {
  bought(action, minutes) * (battery.buy_fee_per_mwh else 0).units
    + sold(action, minutes) * (battery.sell_fee_per_mwh else 0).units
}

// Wear is counted in cents over `per_mwh` times this, and then times 100 for the places of a cost.
spec fn wear_scale(battery: Battery) -> Int { 10_000 - battery.discharge_loss_percent.units }

// What's taken out of the battery is what's sold, divided by the share that isn't lost.
spec fn wear_paid(action: Action, battery: Battery, minutes: Minutes) -> Int {
  sold(action, minutes) * 10_000 * (battery.wear_cost_per_mwh else 0).units
}

spec fn is_wear_right(plan: Plan, battery: Battery, cents: Int, wear: Int) -> Bool {
  is_close(cents, wear, per_mwh(plan) * 100 * wear_scale(battery))
}

spec fn are_row_costs_right(plan: Plan, at: Int, battery: Battery, minutes: Minutes) -> Bool {
  require 0 <= at < plan.steps.size

  step = plan.steps[at]
  is_cash_right(plan, step.fees.units, fees_paid(step.action, battery, minutes))
    and is_wear_right(plan, battery, step.wear.units, wear_paid(step.action, battery, minutes))
}

// What following the first rows of a plan adds up to.
data Tally { bought: Integer, sold: Integer, fees: Integer, wear: Integer }

spec data Sums { bought: Int, sold: Int, fees: Int, wear: Int }

spec fn Tally.value(self) -> Sums {
  Sums { bought: @bought.value(), sold: @sold.value(), fees: @fees.value(), wear: @wear.value() }
}

spec fn sums_of(rows: Int, plan: Plan, battery: Battery, minutes: Minutes) -> Sums {
  require 0 <= rows <= plan.steps.size

  if rows == 0 { return Sums { bought: 0, sold: 0, fees: 0, wear: 0 } }
  before = sums_of(rows - 1, plan, battery, minutes)
  action = plan.steps[rows - 1].action
  Sums {
    bought: before.bought + bought(action, minutes),
    sold: before.sold + sold(action, minutes),
    fees: before.fees + fees_paid(action, battery, minutes),
    wear: before.wear + wear_paid(action, battery, minutes),
  }
}

// Full cycles are what's taken out of the battery, divided by its capacity.
spec fn are_cycles_right(plan: Plan, totals: Totals, battery: Battery, all_sold: Int) -> Bool {
  share_out = 10_000 - battery.discharge_loss_percent.units
  if battery.capacity_mwh == 0 { return totals.full_cycles == 0 }
  is_close(
    totals.full_cycles.units,
    all_sold * 10_000 * 1000 * 100,
    per_mwh(plan) * share_out * battery.capacity_mwh.units,
  )
}

spec fn are_totals_right(
  plan: Plan,
  totals: Totals,
  battery: Battery,
  sums: Sums,
  cash: Int,
) -> Bool {
  left = (cash - sums.fees) * wear_scale(battery) - sums.wear
  is_close(totals.bought_kwh, sums.bought * 1000, per_mwh(plan))
    and is_close(totals.sold_kwh, sums.sold * 1000, per_mwh(plan))
    and are_cycles_right(plan, totals, battery, sums.sold)
    and is_cash_right(plan, totals.cash.units, cash)
    and is_cash_right(plan, totals.fees.units, sums.fees)
    and is_wear_right(plan, battery, totals.wear.units, sums.wear)
    and is_wear_right(plan, battery, plan.profit.units, left)
}

spec fn are_costs_right(
  plan: Plan,
  totals: Totals,
  battery: Battery,
  minutes: Minutes,
  intervals: [Interval],
) -> Bool {
  require plan.steps.size == intervals.size

  sums = sums_of(intervals.size, plan, battery, minutes)
  (every at in 0..intervals.size { are_row_costs_right(plan, at, battery, minutes) })
    and are_totals_right(plan, totals, battery, sums, all_earned(plan, minutes, intervals))
}

// The denominators that a plan's figures are counted over.
data Denominators { mwh: Integer, cash: Integer, wear: Integer, wear_scale: Int }

spec fn Denominators.are_for(self, plan: Plan, battery: Battery) -> Bool {
  @mwh.value() == per_mwh(plan)
    and @cash.value() == pow10(plan.power_places) * 60 * 100
    and @wear.value() == per_mwh(plan) * 100 * wear_scale(battery)
    and @wear_scale == wear_scale(battery)
}

fn Denominators.new(plan: Plan, battery: Battery) -> Denominators {
  claim result.are_for(plan, battery)

  mwh = Integer.from_i128(power.per_kw(plan.power_places)).mul_int(1000 * 60)
  cash = mwh.mul_int(100)
  scale = 10_000 - battery.discharge_loss_percent.units
  Denominators { wear: cash.mul_int(scale), mwh, cash, wear_scale: scale }
}

fn Tally.add(self, other: Tally) -> Tally {
  Tally {
    bought: @bought.add(other.bought),
    sold: @sold.add(other.sold),
    fees: @fees.add(other.fees),
    wear: @wear.add(other.wear),
  }
}

fn follow_row(action: Action, battery: Battery, minutes: Minutes) -> Tally {
  claim result.bought.value() == bought(action, minutes)
  claim result.sold.value() == sold(action, minutes)
  claim result.fees.value() == fees_paid(action, battery, minutes)
  claim result.wear.value() == wear_paid(action, battery, minutes)

  into = Integer.from_i128(if action is :charge(mw) { mw } else { 0 }).mul_int(minutes)
  out = Integer.from_i128(if action is :discharge(mw) { mw } else { 0 }).mul_int(minutes)
  buy_fees = into.mul_int((battery.buy_fee_per_mwh else 0).units)
  sell_fees = out.mul_int((battery.sell_fee_per_mwh else 0).units)
  wear = out.mul_int(10_000 * (battery.wear_cost_per_mwh else 0).units)
  Tally { bought: into, sold: out, fees: buy_fees.add(sell_fees), wear }
}

fn check_totals(plan: Plan, totals: Totals, battery: Battery, all: Tally, cash: Integer) -> Bool {
  claim result == are_totals_right(plan, totals, battery, all.value(), cash.value())

  per = Denominators(plan, battery)
  share_out = 10_000 - battery.discharge_loss_percent.units
  has_right_cycles = if battery.capacity_mwh == 0 {
    totals.full_cycles == 0
  } else {
    is_within_one(
      Integer.from_int(totals.full_cycles.units),
      all.sold.mul_int(10_000 * 1000 * 100),
      per.mwh.mul_int(share_out).mul_int(battery.capacity_mwh.units),
    )
  }

  left = cash.sub(all.fees).mul_int(per.wear_scale).sub(all.wear)
  is_within_one(Integer.from_i128(totals.bought_kwh), all.bought.mul_int(1000), per.mwh)
    and is_within_one(Integer.from_i128(totals.sold_kwh), all.sold.mul_int(1000), per.mwh)
    and has_right_cycles
    and is_within_one(Integer.from_int(totals.cash.units), cash, per.cash)
    and is_within_one(Integer.from_int(totals.fees.units), all.fees, per.cash)
    and is_within_one(Integer.from_int(totals.wear.units), all.wear, per.wear)
    and is_within_one(Integer.from_int(plan.profit.units), left, per.wear)
}

fn check_costs(
  plan: Plan,
  totals: Totals,
  battery: Battery,
  minutes: Minutes,
  intervals: [Interval],
  cash: Integer,
) -> Bool {
  require plan.steps.size == intervals.size
  proved require cash.value() == all_earned(plan, minutes, intervals)
  claim result == are_costs_right(plan, totals, battery, minutes, intervals)

  per = Denominators(plan, battery)
  zero = Integer.from_int(0)
  var all = Tally { bought: zero, sold: zero, fees: zero, wear: zero }
  for at, step in plan.steps {
    invariant all.value() == sums_of(at, plan, battery, minutes)
    invariant every done in 0..at { are_row_costs_right(plan, done, battery, minutes) }

    row = follow_row(step.action, battery, minutes)
    all = all.add(row)
    is_right = is_within_one(Integer.from_int(step.fees.units), row.fees, per.cash)
      and is_within_one(Integer.from_int(step.wear.units), row.wear, per.wear)
    if not is_right { return false }
  }

  check_totals(plan, totals, battery, all, cash)
}
