// Follows a plan's fees, wear and totals.
part of follow

// What an action buys and sells at the meter, in MWh, over `per_mwh`.
spec fn bought(action: Action, minutes: Minutes) -> Int {
  if action is :charge(mw) { mw * minutes } else { 0 }
}

spec fn sold(action: Action, minutes: Minutes) -> Int {
  if action is :discharge(mw) { mw * minutes } else { 0 }
}

spec fn per_mwh(plan: Plan) -> Int { pow10(plan.power_places) * 60 }

// What an action pays in fees, in cents, over the denominator in `is_cash_right`.
spec fn fees_paid(action: Action, interval: Interval, battery: Battery, minutes: Minutes) -> Int {
  buy_fee = (battery.buy_fee_per_mwh else 0).units + (interval.buy_fee else 0).units
  sell_fee = (battery.sell_fee_per_mwh else 0).units + (interval.sell_fee else 0).units
  bought(action, minutes) * buy_fee + sold(action, minutes) * sell_fee
}

// Wear is counted this much more finely than cash is, to allow for both losses and for minutes.
spec fn wear_scale(battery: Battery) -> Int {
  (10_000 - battery.discharge_loss_percent.units) * 10_000 * 60
}

// What's taken out of the battery is what's sold, divided by the share that isn't lost.
spec fn wear_paid(action: Action, battery: Battery, minutes: Minutes) -> Int {
  sold(action, minutes) * 10_000 * (battery.wear_cost_per_mwh else 0).units * 10_000 * 60
}

// What an interval pays for a high charge, once this much has been bought and sold since the start.
// `above` is in MWh, over `per_mwh` times 10,000 times `share_out`.
spec fn high_charge_paid(
  all_bought: Int,
  all_sold: Int,
  plan: Plan,
  battery: Battery,
  minutes: Minutes,
) -> Int {
  share_in = 10_000 - battery.charge_loss_percent.units
  share_out = 10_000 - battery.discharge_loss_percent.units
  above_at_start = battery.start_charge_mwh.units - (battery.high_charge_mwh else 0).units
  above = per_mwh(plan) * (above_at_start * 10 * share_out)
    + all_bought * (share_in * share_out)
    - all_sold * (10_000 * 10_000)
  max(above, 0) * (battery.high_charge_cost_per_mwh_hour else 0).units * minutes
}

spec fn is_wear_right(plan: Plan, battery: Battery, cents: Int, wear: Int) -> Bool {
  is_close(cents, wear, per_mwh(plan) * 100 * wear_scale(battery))
}

// What following some of a plan's rows adds up to.
data Tally { bought: Integer, sold: Integer, fees: Integer, wear: Integer }

spec data Sums { bought: Int, sold: Int, fees: Int, wear: Int }

spec fn Tally.value(self) -> Sums {
  Sums { bought: @bought.value(), sold: @sold.value(), fees: @fees.value(), wear: @wear.value() }
}

// What an interval adds, when it's followed after the ones that add up to `before`.
spec fn interval_sums(
  before: Sums,
  action: Action,
  interval: Interval,
  plan: Plan,
  battery: Battery,
  minutes: Minutes,
) -> Sums {
  (into, out) = (bought(action, minutes), sold(action, minutes))
  Sums {
    bought: into,
    sold: out,
    fees: fees_paid(action, interval, battery, minutes),
    wear: wear_paid(action, battery, minutes)
      + high_charge_paid(before.bought + into, before.sold + out, plan, battery, minutes),
  }
}

// What it all adds up to, once the action has also been held through these intervals.
spec fn sums_after(
  start: Sums,
  action: Action,
  block: [Interval],
  plan: Plan,
  battery: Battery,
  minutes: Minutes,
) -> Sums {
  last = block.last() else return start
  before = sums_after(start, action, block[..block.size - 1], plan, battery, minutes)
  added = interval_sums(before, action, last, plan, battery, minutes)
  Sums {
    bought: before.bought + added.bought,
    sold: before.sold + added.sold,
    fees: before.fees + added.fees,
    wear: before.wear + added.wear,
  }
}

spec fn sums_of(
  rows: Int,
  plan: Plan,
  battery: Battery,
  minutes: Minutes,
  intervals: [Interval],
) -> Sums {
  require 0 <= rows <= plan.rows.size, covered(plan.rows) == intervals.size

  if rows == 0 { return Sums { bought: 0, sold: 0, fees: 0, wear: 0 } }
  before = sums_of(rows - 1, plan, battery, minutes, intervals)
  block = plan.intervals_of(rows - 1, intervals)
  sums_after(before, plan.rows[rows - 1].action, block, plan, battery, minutes)
}

spec fn are_row_costs_right(
  plan: Plan,
  at: Int,
  battery: Battery,
  minutes: Minutes,
  intervals: [Interval],
) -> Bool {
  require 0 <= at < plan.rows.size, covered(plan.rows) == intervals.size

  row = plan.rows[at]
  before = sums_of(at, plan, battery, minutes, intervals)
  after = sums_of(at + 1, plan, battery, minutes, intervals)
  is_cash_right(plan, row.fees.units, after.fees - before.fees)
    and is_wear_right(plan, battery, row.wear.units, after.wear - before.wear)
}

// Full cycles are what's taken out of the battery, divided by its capacity.
spec fn are_cycles_right(plan: Plan, totals: Totals, battery: Battery, all_sold: Int) -> Bool {
  share_out = 10_000 - battery.discharge_loss_percent.units
  if battery.capacity_mwh == 0 { return totals.full_cycles == 0 }
  is_close(
    totals.full_cycles.units,
    all_sold * 10_000 * 1000 * 100,
    per_mwh(plan) * share_out * battery.capacity_mwh.units,
  )
}

spec fn are_totals_right(
  plan: Plan,
  totals: Totals,
  battery: Battery,
  sums: Sums,
  cash: Int,
) -> Bool {
  left = (cash - sums.fees) * wear_scale(battery) - sums.wear
  is_close(totals.bought_kwh, sums.bought * 1000, per_mwh(plan))
    and is_close(totals.sold_kwh, sums.sold * 1000, per_mwh(plan))
    and are_cycles_right(plan, totals, battery, sums.sold)
    and is_cash_right(plan, totals.cash.units, cash)
    and is_cash_right(plan, totals.fees.units, sums.fees)
    and is_wear_right(plan, battery, totals.wear.units, sums.wear)
    and is_wear_right(plan, battery, plan.profit.units, left)
}

spec fn are_costs_right(
  plan: Plan,
  totals: Totals,
  battery: Battery,
  minutes: Minutes,
  intervals: [Interval],
) -> Bool {
  require covered(plan.rows) == intervals.size

  sums = sums_of(plan.rows.size, plan, battery, minutes, intervals)
  (every at in 0..plan.rows.size { are_row_costs_right(plan, at, battery, minutes, intervals) })
    and are_totals_right(plan, totals, battery, sums, all_earned(plan, minutes, intervals))
}

// The denominators that a plan's figures are counted over.
data Denominators { mwh: Integer, cash: Integer, wear: Integer, wear_scale: Int }

spec fn Denominators.are_for(self, plan: Plan, battery: Battery) -> Bool {
  @mwh.value() == per_mwh(plan)
    and @cash.value() == pow10(plan.power_places) * 60 * 100
    and @wear.value() == per_mwh(plan) * 100 * wear_scale(battery)
    and @wear_scale == wear_scale(battery)
}

fn Denominators.new(plan: Plan, battery: Battery) -> Denominators {
  claim result.are_for(plan, battery)

  mwh = Integer.from_i128(power.per_kw(plan.power_places)).mul_int(1000 * 60)
  cash = mwh.mul_int(100)
  scale = (10_000 - battery.discharge_loss_percent.units) * 10_000 * 60
  Denominators { wear: cash.mul_int(scale), mwh, cash, wear_scale: scale }
}

fn Tally.add(self, other: Tally) -> Tally {
  Tally {
    bought: @bought.add(other.bought),
    sold: @sold.add(other.sold),
    fees: @fees.add(other.fees),
    wear: @wear.add(other.wear),
  }
}

fn high_charge_cost(
  all_bought: Integer,
  all_sold: Integer,
  per: Denominators,
  battery: Battery,
  minutes: Minutes,
) -> Integer {
  claim every plan: Plan {
    if per.are_for(plan, battery) {
      result.value()
        == high_charge_paid(all_bought.value(), all_sold.value(), plan, battery, minutes)
    }
  }

  share_in = 10_000 - battery.charge_loss_percent.units
  share_out = 10_000 - battery.discharge_loss_percent.units
  above_at_start = battery.start_charge_mwh.units - (battery.high_charge_mwh else 0).units
  above = per.mwh.mul_int(above_at_start * 10 * share_out)
    .add(all_bought.mul_int(share_in * share_out))
    .sub(all_sold.mul_int(10_000 * 10_000))
  if above.sign() <= 0 { return Integer.from_int(0) }
  above.mul_int((battery.high_charge_cost_per_mwh_hour else 0).units).mul_int(minutes)
}

fn follow_interval(
  before: Tally,
  action: Action,
  interval: Interval,
  per: Denominators,
  battery: Battery,
  minutes: Minutes,
) -> Tally {
  claim every plan: Plan {
    if per.are_for(plan, battery) {
      result.value() == interval_sums(before.value(), action, interval, plan, battery, minutes)
    }
  }

  into = Integer.from_i128(if action is :charge(mw) { mw } else { 0 }).mul_int(minutes)
  out = Integer.from_i128(if action is :discharge(mw) { mw } else { 0 }).mul_int(minutes)
  buy_fee = i128((battery.buy_fee_per_mwh else 0).units) + (interval.buy_fee else 0).units
  sell_fee = i128((battery.sell_fee_per_mwh else 0).units) + (interval.sell_fee else 0).units
  fees = into.mul(Integer.from_i128(buy_fee)).add(out.mul(Integer.from_i128(sell_fee)))
  wear = out.mul_int(10_000 * 10_000 * 60).mul_int((battery.wear_cost_per_mwh else 0).units)
  for_high_charge =
    high_charge_cost(before.bought.add(into), before.sold.add(out), per, battery, minutes)
  Tally { bought: into, sold: out, fees, wear: wear.add(for_high_charge) }
}

fn follow_row(
  before: Tally,
  action: Action,
  block: [Interval],
  per: Denominators,
  battery: Battery,
  minutes: Minutes,
) -> Tally {
  claim every plan: Plan {
    if per.are_for(plan, battery) {
      result.value() == sums_after(before.value(), action, block, plan, battery, minutes)
    }
  }

  var all = before
  for at, interval in block {
    invariant every plan: Plan {
      if per.are_for(plan, battery) {
        all.value() == sums_after(before.value(), action, block[..at], plan, battery, minutes)
      }
    }

    all = all.add(follow_interval(all, action, interval, per, battery, minutes))
  }

  all
}

fn check_totals(plan: Plan, totals: Totals, battery: Battery, all: Tally, cash: Integer) -> Bool {
  claim result == are_totals_right(plan, totals, battery, all.value(), cash.value())

  per = Denominators(plan, battery)
  share_out = 10_000 - battery.discharge_loss_percent.units
  has_right_cycles = if battery.capacity_mwh == 0 {
    totals.full_cycles == 0
  } else {
    is_within_one(
      Integer.from_int(totals.full_cycles.units),
      all.sold.mul_int(10_000 * 1000 * 100),
      per.mwh.mul_int(share_out).mul_int(battery.capacity_mwh.units),
    )
  }

  left = cash.sub(all.fees).mul_int(per.wear_scale).sub(all.wear)
  is_within_one(Integer.from_i128(totals.bought_kwh), all.bought.mul_int(1000), per.mwh)
    and is_within_one(Integer.from_i128(totals.sold_kwh), all.sold.mul_int(1000), per.mwh)
    and has_right_cycles
    and is_within_one(Integer.from_int(totals.cash.units), cash, per.cash)
    and is_within_one(Integer.from_int(totals.fees.units), all.fees, per.cash)
    and is_within_one(Integer.from_int(totals.wear.units), all.wear, per.wear)
    and is_within_one(Integer.from_int(plan.profit.units), left, per.wear)
}

fn check_costs(
  plan: Plan,
  totals: Totals,
  battery: Battery,
  minutes: Minutes,
  intervals: [Interval],
  cash: Integer,
) -> Bool {
  proved require covered(plan.rows) == intervals.size
  proved require cash.value() == all_earned(plan, minutes, intervals)
  claim result == are_costs_right(plan, totals, battery, minutes, intervals)

  per = Denominators(plan, battery)
  zero = Integer.from_int(0)
  var all = Tally { bought: zero, sold: zero, fees: zero, wear: zero }, first = 0
  for at, row in plan.rows {
    invariant first == covered(plan.rows[..at])
    invariant all.value() == sums_of(at, plan, battery, minutes, intervals)
    invariant every done in 0..at { are_row_costs_right(plan, done, battery, minutes, intervals) }

    after = follow_row(all, row.action, intervals[first..first + row.span], per, battery, minutes)
    is_right = is_within_one(Integer.from_int(row.fees.units), after.fees.sub(all.fees), per.cash)
      and is_within_one(Integer.from_int(row.wear.units), after.wear.sub(all.wear), per.wear)
    if not is_right { return false }

    all = after
    first += row.span
  }

  check_totals(plan, totals, battery, all, cash)
}
