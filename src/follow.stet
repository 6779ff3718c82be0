// Follows a plan as the owner would: from the starting charge, holding each printed power for all
// of its row's intervals, and never correcting for the printed charge. It's exact, and uses none of
// the search's units.
import big { Integer }
import ./battery { Amount, Battery, Loss }
import ./follow_spec { Sums, Terms, can_be_followed, is_close }
import ./forecast { Interval }
import ./plan { Action, Plan, Row, Totals, covered }
import ./power

const whole_share = 10_000  // A share of some energy is in hundredths of a percent.
const minutes_per_hour = 60
const kw_per_mw = 1000
const kwh_per_mwh = 1000
const wh_per_mwh = 1_000_000
const price_units_per_cent = 100  // A price, a fee or a cost has two more places than money has.
const hundredths_per_cycle = 100

// The charge that has been reached, and what the intervals so far add up to. Each is the numerator
// of an exact fraction.
data Tally {
  charge: Integer,
  bought: Integer,
  sold: Integer,
  cash: Integer,
  fees: Integer,
  wear: Integer,
}

spec fn Tally.value(self) -> Sums {
  Sums {
    charge: @charge.value(),
    bought: @bought.value(),
    sold: @sold.value(),
    cash: @cash.value(),
    fees: @fees.value(),
    wear: @wear.value(),
  }
}

// A plan's terms, with the denominators of its Tally, and two charges that are counted as it does.
type Follower {
  terms: Terms,
  minutes: Integer,          // The length of one interval.
  per_metered_mwh: Integer,  // For what's bought and sold.
  per_stored_mwh: Integer,   // For a charge.
  per_cent: Integer,         // For cash and fees.
  per_wear_cent: Integer,
  start_charge: Integer,
  high_charge: Integer,
}
  claim @minutes.value() == @terms.minutes
  claim @per_metered_mwh.value() == @terms.per_metered_mwh()
  claim @per_stored_mwh.value() == @terms.per_stored_mwh()
  claim @per_cent.value() == @terms.per_cent()
  claim @per_wear_cent.value() == @terms.per_wear_cent()
  claim @start_charge.value() == @terms.charge_of(@terms.battery.start_charge_mwh)
  claim @high_charge.value() == @terms.charge_of(@terms.battery.high_charge_mwh else 0)

fn share_kept(loss: Loss) -> Int { whole_share - loss.units }

// Stored energy is counted this much more finely than the meter's, so that both losses divide it.
fn stored_scale(battery: Battery) -> Int {
  whole_share * share_kept(battery.discharge_loss_percent)
}

// Wear is counted this much more finely than cash, since it's on stored energy, and by the hour.
fn wear_scale(battery: Battery) -> Int { stored_scale(battery) * minutes_per_hour }

fn charge_of(mwh: Amount, battery: Battery, per_metered_mwh: Integer) -> Integer {
  share_out = share_kept(battery.discharge_loss_percent)
  per_metered_mwh.mul_int(mwh.units * (whole_share / kwh_per_mwh) * share_out)
}

fn Follower.new(terms: Terms) -> Follower {
  claim result.terms == terms

  battery = terms.battery
  per_kw = Integer.from_i128(power.per_kw(terms.power_places))
  per_metered_mwh = per_kw.mul_int(kw_per_mw * minutes_per_hour)
  per_cent = per_metered_mwh.mul_int(price_units_per_cent)
  Follower {
    terms,
    minutes: Integer.from_int(terms.minutes),
    per_metered_mwh,
    per_stored_mwh: per_metered_mwh.mul_int(stored_scale(battery)),
    per_cent,
    per_wear_cent: per_cent.mul_int(wear_scale(battery)),
    start_charge: charge_of(battery.start_charge_mwh, battery, per_metered_mwh),
    high_charge: charge_of(battery.high_charge_mwh else 0, battery, per_metered_mwh),
  }
}

fn Follower.at_start(self) -> Tally {
  claim result.value() == @terms.at_start()

  zero = Integer.from_int(0)
  Tally { charge: @start_charge, bought: zero, sold: zero, cash: zero, fees: zero, wear: zero }
}

// Nearly every factor fits in an Int, which saves making an Integer of it.
fn multiply(number: Integer, factor: i128) -> Integer {
  claim result.value() == number.value() * factor

  small = Int.of(factor) else return number.mul(Integer.from_i128(factor))
  number.mul_int(small)
}

// Adds what this much energy comes to at a rate. Most plans have several costs of zero.
fn add_money(edit sum: Integer, energy: Integer, rate: i128) {
  claim sum.value() == (old sum).value() + energy.value() * rate

  if rate != 0 { sum = sum.add(multiply(energy, rate)) }
}

fn Follower.trade(self, edit tally: Tally, action: Action, interval: Interval) {
  claim tally.value() == @terms.after_trade((old tally).value(), action, interval)

  battery = @terms.battery
  price = i128(interval.price.units)
  match action {
    :idle => {}
    :charge(mw) => {
      bought = multiply(@minutes, mw)
      shares = share_kept(battery.charge_loss_percent) * share_kept(battery.discharge_loss_percent)
      fee = i128((battery.buy_fee_per_mwh else 0).units) + (interval.buy_fee else 0).units
      tally.charge = tally.charge.add(bought.mul_int(shares))
      tally.bought = tally.bought.add(bought)
      add_money(edit tally.cash, bought, -price)
      add_money(edit tally.fees, bought, fee)
    }
    :discharge(mw) => {
      sold = multiply(@minutes, mw)
      drawn = sold.mul_int(whole_share * whole_share)
      fee = i128((battery.sell_fee_per_mwh else 0).units) + (interval.sell_fee else 0).units
      tally.charge = tally.charge.sub(drawn)
      tally.sold = tally.sold.add(sold)
      add_money(edit tally.cash, sold, price)
      add_money(edit tally.fees, sold, fee)
      add_money(edit tally.wear, drawn, (battery.wear_cost_per_mwh else 0).units * minutes_per_hour)
    }
  }
}

fn Follower.pay_for_high_charge(self, edit wear: Integer, charge: Integer) {
  claim wear.value() == (old wear).value() + @terms.high_charge_cost(charge.value())

  rate = (@terms.battery.high_charge_cost_per_mwh_hour else 0).units
  if rate != 0 and charge.compare(@high_charge) > 0 {
    wear = wear.add(charge.sub(@high_charge).mul_int(rate).mul_int(@terms.minutes))
  }
}

fn Follower.carry_out(self, edit tally: Tally, action: Action, intervals: [Interval]) {
  claim tally.value() == @terms.after_row((old tally).value(), action, intervals)

  for at, interval in intervals {
    invariant tally.value() == @terms.after_row((old tally).value(), action, intervals[..at])

    @trade(edit tally, action, interval)
    @pay_for_high_charge(edit tally.wear, tally.charge)
  }
}

fn is_within_one(printed: i128, numerator: Integer, denominator: Integer) -> Bool {
  claim result == is_close(printed, numerator.value(), denominator.value())

  // This runs for every figure of every row, and `abs` would make a copy.
  miss = multiply(denominator, printed).sub(numerator)
  denominator.sign() >= 0 and miss.magnitude.compare(denominator.magnitude) <= 0
}

// Adds the row to the tally, and returns whether its printed figures are right.
fn Follower.follow_row(self, edit tally: Tally, row: Row, intervals: [Interval]) -> Bool {
  claim tally.value() == @terms.after_row((old tally).value(), row.action, intervals)
  claim result == @terms.is_row_right(row, (old tally).value(), tally.value())

  (cash_before, fees_before, wear_before) = (tally.cash, tally.fees, tally.wear)
  @carry_out(edit tally, row.action, intervals)

  has_right_costs = not @terms.shows_costs
    or (is_within_one(row.fees.units, tally.fees.sub(fees_before), @per_cent)
      and is_within_one(row.wear.units, tally.wear.sub(wear_before), @per_wear_cent))
  row.action is not :charge(0) | :discharge(0)
    and is_within_one(row.charge_mwh.units, tally.charge.mul_int(wh_per_mwh), @per_stored_mwh)
    and is_within_one(row.cash.units, tally.cash.sub(cash_before), @per_cent)
    and has_right_costs
}

fn Follower.are_cycles_right(self, totals: Totals, all: Tally) -> Bool {
  claim result == @terms.are_cycles_right(totals, all.value())

  capacity_kwh = @terms.battery.capacity_mwh.units
  if capacity_kwh == 0 { return totals.full_cycles == 0 }

  // What was taken out is what was sold, divided by the share that isn't lost.
  share_out = share_kept(@terms.battery.discharge_loss_percent)
  is_within_one(
    totals.full_cycles.units,
    all.sold.mul_int(whole_share * kwh_per_mwh * hundredths_per_cycle),
    @per_metered_mwh.mul_int(share_out).mul_int(capacity_kwh),
  )
}

fn Follower.are_totals_right(self, plan: Plan, all: Tally) -> Bool {
  claim result == @terms.are_totals_right(plan, all.value())

  totals = plan.totals else return is_within_one(plan.profit.units, all.cash, @per_cent)
  profit = all.cash.sub(all.fees).mul_int(wear_scale(@terms.battery)).sub(all.wear)
  is_within_one(totals.bought_kwh, all.bought.mul_int(kwh_per_mwh), @per_metered_mwh)
    and is_within_one(totals.sold_kwh, all.sold.mul_int(kwh_per_mwh), @per_metered_mwh)
    and @are_cycles_right(totals, all)
    and is_within_one(totals.cash.units, all.cash, @per_cent)
    and is_within_one(totals.fees.units, all.fees, @per_cent)
    and is_within_one(totals.wear.units, all.wear, @per_wear_cent)
    and is_within_one(plan.profit.units, profit, @per_wear_cent)
}

pub fn check(plan: Plan, battery: Battery, intervals: [Interval]) -> Bool {
  require plan.rows.sum(row => row.span) == intervals.size
  claim result == can_be_followed(plan, battery, intervals)

  terms = Terms {
    battery,
    minutes: plan.minutes,
    power_places: plan.power_places,
    shows_costs: plan.totals is not none,
  }

  follower = Follower(terms)
  var tally = follower.at_start(), first = 0
  for at, row in plan.rows {
    invariant first == covered(plan.rows[..at])
    invariant tally.value() == terms.after_rows(at, plan, intervals)
    invariant every done in 0..at { terms.can_follow_row(done, plan, intervals) }

    is_right = follower.follow_row(edit tally, row, intervals[first..first + row.span])
    prove tally.value() == terms.after_rows(at + 1, plan, intervals)
    if not is_right { return false }
    first += row.span
  }

  follower.are_totals_right(plan, tally)
}
