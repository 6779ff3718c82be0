// Follows a plan as the owner would: from the starting charge, holding each printed power for its
// interval, and never correcting for the printed charge. It's exact, and uses none of the search's
// units.
part follow_costs

import big { Integer }
import ./battery { Battery }
import ./forecast { Interval, Price }
import ./plan { Action, Plan, Totals }
import ./power
import ./units { Minutes }

// The printed number is within one in its last place of numerator / denominator.
spec fn is_close(printed: Int, numerator: Int, denominator: Int) -> Bool {
  opaque
  -denominator <= printed * denominator - numerator <= denominator
}

// What an action adds to the charge, in Wh, over the denominator in `is_charge_right`. Charging
// stores a share of what the meter sees, and discharging takes out what it sees divided by a share.
spec fn stored(action: Action, battery: Battery, minutes: Minutes) -> Int {
  share_in = 10_000 - battery.charge_loss_percent.units
  share_out = 10_000 - battery.discharge_loss_percent.units
  match action {
    :idle => 0
    :charge(mw) => mw * (1_000_000 * minutes * share_in * share_out)
    :discharge(mw) => -mw * (1_000_000 * minutes * 10_000 * 10_000)
  }
}

// What an action earns, in cents, over the denominator in `is_cash_right`.
spec fn earned(action: Action, price: Price, minutes: Minutes) -> Int {
  match action {
    :idle => 0
    :charge(mw) => -mw * price.units * minutes
    :discharge(mw) => mw * price.units * minutes
  }
}

spec fn is_charge_right(plan: Plan, at: Int, battery: Battery, minutes: Minutes) -> Bool {
  require 0 <= at < plan.steps.size

  share_out = 10_000 - battery.discharge_loss_percent.units
  is_close(
    plan.steps[at].charge_mwh.units - battery.start_charge_mwh.units * 1000,
    plan.steps[..at + 1].sum(step => stored(step.action, battery, minutes)),
    pow10(plan.power_places) * 60 * 10_000 * share_out,
  )
}

// A price has two more places than money has.
spec fn is_cash_right(plan: Plan, cents: Int, earnings: Int) -> Bool {
  is_close(cents, earnings, pow10(plan.power_places) * 60 * 100)
}

// Following the printed powers gives every printed charge to within a Wh, and every row's cash and
// the profit to within a cent. No row asks for a charge or a discharge at no power. If the plan has
// totals, the same goes for them, and for every row's fees and wear.
pub spec fn can_be_followed(
  plan: Plan,
  battery: Battery,
  minutes: Minutes,
  intervals: [Interval],
) -> Bool {
  plan.steps.size == intervals.size
    and (every at in 0..intervals.size {
      is_row_right(plan, at, battery, minutes, intervals[at].price)
    })
    and match plan.totals {
      none => is_cash_right(plan, plan.profit.units, all_earned(plan, minutes, intervals))
      some(totals) => are_costs_right(plan, totals, battery, minutes, intervals)
    }
}

spec fn all_earned(plan: Plan, minutes: Minutes, intervals: [Interval]) -> Int {
  require plan.steps.size == intervals.size

  range_list(0, intervals.size)
    .sum(at => earned(plan.steps[at].action, intervals[at].price, minutes))
}

spec fn is_row_right(
  plan: Plan,
  at: Int,
  battery: Battery,
  minutes: Minutes,
  price: Price,
) -> Bool {
  require 0 <= at < plan.steps.size

  step = plan.steps[at]
  step.action is not :charge(0) | :discharge(0)
    and is_charge_right(plan, at, battery, minutes)
    and is_cash_right(plan, step.cash.units, earned(step.action, price, minutes))
}

fn is_within_one(printed: Integer, numerator: Integer, denominator: Integer) -> Bool {
  claim result == is_close(printed.value(), numerator.value(), denominator.value())

  printed.mul(denominator).sub(numerator).abs().compare(denominator) <= 0
}

pub fn check(plan: Plan, battery: Battery, minutes: Minutes, intervals: [Interval]) -> Bool {
  require plan.steps.size == intervals.size
  claim result == can_be_followed(plan, battery, minutes, intervals)

  share_in = 10_000 - battery.charge_loss_percent.units
  share_out = 10_000 - battery.discharge_loss_percent.units
  per_mw = Integer.from_i128(power.per_kw(plan.power_places)).mul_int(1000)
  per_wh = per_mw.mul_int(60 * 10_000 * share_out)
  per_cent = per_mw.mul_int(60 * 100)
  rise = Integer.from_i128(i128(minutes) * 1_000_000 * share_in * share_out)
  fall = Integer.from_i128(i128(minutes) * 1_000_000 * 10_000 * 10_000)

  var gained = Integer.from_int(0), earnings = Integer.from_int(0)
  for at, step in plan.steps {
    invariant gained.value() == plan.steps[..at].sum(done => stored(done.action, battery, minutes))
    invariant earnings.value() == range_list(0, at)
      .sum(done => earned(plan.steps[done].action, intervals[done].price, minutes))
    invariant every done in 0..at {
      is_row_right(plan, done, battery, minutes, intervals[done].price)
    }

    sold = match step.action {
      :idle => Integer.from_int(0)
      :charge(mw) => Integer.from_i128(mw).neg()
      :discharge(mw) => Integer.from_i128(mw)
    }

    gained = gained.sub(sold.mul(if step.action is :charge(_) { rise } else { fall }))
    cash = sold.mul_int(intervals[at].price.units).mul_int(minutes)
    earnings = earnings.add(cash)
    printed_gain =
      Integer.from_int(step.charge_mwh.units).sub_int(battery.start_charge_mwh.units * 1000)
    prove per_wh.value() == pow10(plan.power_places) * 60 * 10_000 * share_out
    prove per_cent.value() == pow10(plan.power_places) * 60 * 100
    prove gained.value() == plan.steps[..at + 1].sum(done => stored(done.action, battery, minutes))
    prove cash.value() == earned(step.action, intervals[at].price, minutes)
    is_right = step.action is not :charge(0) | :discharge(0)
      and is_within_one(printed_gain, gained, per_wh)
      and is_within_one(Integer.from_int(step.cash.units), cash, per_cent)
    prove is_right == is_row_right(plan, at, battery, minutes, intervals[at].price)
    if not is_right { return false }
  }

  match plan.totals {
    none => is_within_one(Integer.from_int(plan.profit.units), earnings, per_cent)
    some(totals) => check_costs(plan, totals, battery, minutes, intervals, earnings)
  }
}
