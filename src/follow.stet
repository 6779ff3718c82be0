// Follows a plan as the owner would: from the starting charge, holding each printed power for all
// of its row's intervals, and never correcting for the printed charge. It's exact, and uses none of
// the search's units.
part follow_costs

import big { Integer }
import ./battery { Battery }
import ./forecast { Interval, Price }
import ./plan { Action, Plan, Totals, covered }
import ./power
import ./units { Minutes }

// The printed number is within one in its last place of numerator / denominator.
spec fn is_close(printed: Int, numerator: Int, denominator: Int) -> Bool {
  opaque
  -denominator <= printed * denominator - numerator <= denominator
}

// What an action adds to the charge, in Wh, over the denominator in `is_charge_right`. Charging
// stores a share of what the meter sees, and discharging takes out what it sees divided by a share.
spec fn stored(action: Action, battery: Battery, minutes: Minutes) -> Int {
  share_in = 10_000 - battery.charge_loss_percent.units
  share_out = 10_000 - battery.discharge_loss_percent.units
  match action {
    :idle => 0
    :charge(mw) => mw * (1_000_000 * minutes * share_in * share_out)
    :discharge(mw) => -mw * (1_000_000 * minutes * 10_000 * 10_000)
  }
}

// What an action earns, in cents, over the denominator in `is_cash_right`.
spec fn earned(action: Action, price: Price, minutes: Minutes) -> Int {
  match action {
    :idle => 0
    :charge(mw) => -mw * price.units * minutes
    :discharge(mw) => mw * price.units * minutes
  }
}

spec fn is_charge_right(plan: Plan, at: Int, battery: Battery, minutes: Minutes) -> Bool {
  require 0 <= at < plan.rows.size

  share_out = 10_000 - battery.discharge_loss_percent.units
  is_close(
    plan.rows[at].charge_mwh.units - battery.start_charge_mwh.units * 1000,
    plan.rows[..at + 1].sum(row => row.span * stored(row.action, battery, minutes)),
    pow10(plan.power_places) * 60 * 10_000 * share_out,
  )
}

// A price has two more places than money has.
spec fn is_cash_right(plan: Plan, cents: Int, earnings: Int) -> Bool {
  is_close(cents, earnings, pow10(plan.power_places) * 60 * 100)
}

// Following the printed powers gives every printed charge to within a Wh, and every row's cash and
// the profit to within a cent. No row asks for a charge or a discharge at no power. If the plan has
// totals, the same goes for them, and for every row's fees and wear.
pub spec fn can_be_followed(
  plan: Plan,
  battery: Battery,
  minutes: Minutes,
  intervals: [Interval],
) -> Bool {
  covered(plan.rows) == intervals.size
    and (every at in 0..plan.rows.size { is_row_right(plan, at, battery, minutes, intervals) })
    and match plan.totals {
      none => is_cash_right(plan, plan.profit.units, all_earned(plan, minutes, intervals))
      some(totals) => are_costs_right(plan, totals, battery, minutes, intervals)
    }
}

spec fn row_earned(plan: Plan, at: Int, minutes: Minutes, intervals: [Interval]) -> Int {
  require 0 <= at < plan.rows.size, covered(plan.rows) == intervals.size

  plan.intervals_of(at, intervals).sum(held => earned(plan.rows[at].action, held.price, minutes))
}

spec fn all_earned(plan: Plan, minutes: Minutes, intervals: [Interval]) -> Int {
  require covered(plan.rows) == intervals.size

  range_list(0, plan.rows.size).sum(at => row_earned(plan, at, minutes, intervals))
}

spec fn is_row_right(
  plan: Plan,
  at: Int,
  battery: Battery,
  minutes: Minutes,
  intervals: [Interval],
) -> Bool {
  require 0 <= at < plan.rows.size, covered(plan.rows) == intervals.size

  row = plan.rows[at]
  row.action is not :charge(0) | :discharge(0)
    and is_charge_right(plan, at, battery, minutes)
    and is_cash_right(plan, row.cash.units, row_earned(plan, at, minutes, intervals))
}

fn is_within_one(printed: Integer, numerator: Integer, denominator: Integer) -> Bool {
  claim result == is_close(printed.value(), numerator.value(), denominator.value())

  printed.mul(denominator).sub(numerator).abs().compare(denominator) <= 0
}

// The power that an action sells at, which is below zero if it buys.
fn selling_power(action: Action) -> Integer {
  match action {
    :idle => Integer.from_int(0)
    :charge(mw) => Integer.from_i128(mw).neg()
    :discharge(mw) => Integer.from_i128(mw)
  }
}

fn follow_cash(action: Action, block: [Interval], minutes: Minutes) -> Integer {
  claim result.value() == block.sum(held => earned(action, held.price, minutes))

  var prices: i128 = 0
  for at, interval in block {
    invariant block[..at].sum(held => earned(action, held.price, minutes))
      == selling_power(action).value() * prices * minutes

    prices += interval.price.units
  }

  selling_power(action).mul(Integer.from_i128(prices)).mul_int(minutes)
}

pub fn check(plan: Plan, battery: Battery, minutes: Minutes, intervals: [Interval]) -> Bool {
  require plan.rows.sum(row => row.span) == intervals.size
  claim result == can_be_followed(plan, battery, minutes, intervals)

  share_in = 10_000 - battery.charge_loss_percent.units
  share_out = 10_000 - battery.discharge_loss_percent.units
  per_mw = Integer.from_i128(power.per_kw(plan.power_places)).mul_int(1000)
  per_wh = per_mw.mul_int(60 * 10_000 * share_out)
  per_cent = per_mw.mul_int(60 * 100)
  rise = Integer.from_i128(i128(minutes) * 1_000_000 * share_in * share_out)
  fall = Integer.from_i128(i128(minutes) * 1_000_000 * 10_000 * 10_000)

  var gained = Integer.from_int(0), earnings = Integer.from_int(0), first = 0
  for at, row in plan.rows {
    invariant first == covered(plan.rows[..at])
    invariant gained.value()
      == plan.rows[..at].sum(done => done.span * stored(done.action, battery, minutes))
    invariant earnings.value()
      == range_list(0, at).sum(done => row_earned(plan, done, minutes, intervals))
    invariant every done in 0..at { is_row_right(plan, done, battery, minutes, intervals) }

    sold = selling_power(row.action).mul_int(row.span)
    gained = gained.sub(sold.mul(if row.action is :charge(_) { rise } else { fall }))
    cash = follow_cash(row.action, intervals[first..first + row.span], minutes)
    first += row.span
    earnings = earnings.add(cash)
    printed_gain =
      Integer.from_int(row.charge_mwh.units).sub_int(battery.start_charge_mwh.units * 1000)
    prove per_wh.value() == pow10(plan.power_places) * 60 * 10_000 * share_out
    prove per_cent.value() == pow10(plan.power_places) * 60 * 100
    prove gained.value()
      == plan.rows[..at + 1].sum(done => done.span * stored(done.action, battery, minutes))
    prove cash.value() == row_earned(plan, at, minutes, intervals)
    is_right = row.action is not :charge(0) | :discharge(0)
      and is_within_one(printed_gain, gained, per_wh)
      and is_within_one(Integer.from_int(row.cash.units), cash, per_cent)
    prove is_right == is_row_right(plan, at, battery, minutes, intervals)
    if not is_right { return false }
  }

  match plan.totals {
    none => is_within_one(Integer.from_int(plan.profit.units), earnings, per_cent)
    some(totals) => check_costs(plan, totals, battery, minutes, intervals, earnings)
  }
}
