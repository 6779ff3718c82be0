// Says what it means that a plan can be followed. follow.stet is proved to check just this. The two
// share no arithmetic, not even a constant, so that one slip can't change both.
//
// Every amount is an exact fraction, of which `Sums` holds the numerator.
import ./battery { Amount, Battery }
import ./forecast { Interval }
import ./plan { Action, Plan, Row, Totals, covered }
import ./power { Places }
import ./units { Minutes }

const hundred_percent = 10_000  // A loss is in hundredths of a percent.
const minutes_in_hour = 60
const kwh_in_mwh = 1000
const wh_in_mwh = 1_000_000
const price_units_in_cent = 100  // A price, a fee or a cost has two more places than money has.
const hundredths_in_cycle = 100

// What stays the same through a whole plan.
pub data Terms { battery: Battery, minutes: Minutes, power_places: Places, shows_costs: Bool }

// The charge that has been reached, and what the intervals so far add up to.
pub spec data Sums { charge: Int, bought: Int, sold: Int, cash: Int, fees: Int, wear: Int }

spec fn Terms.share_in(self) -> Int { hundred_percent - @battery.charge_loss_percent.units }
spec fn Terms.share_out(self) -> Int { hundred_percent - @battery.discharge_loss_percent.units }

// The denominator of what's bought and sold, which is a printed power times minutes.
pub spec fn Terms.per_metered_mwh(self) -> Int { pow10(@power_places) * minutes_in_hour }

// The denominator of the charge. Charging stores a share of what the meter sees, and discharging
// takes out what it sees divided by a share.
pub spec fn Terms.per_stored_mwh(self) -> Int {
  @per_metered_mwh() * (hundred_percent * @share_out())
}

// The denominator of cash and fees, which are paid at the meter.
pub spec fn Terms.per_cent(self) -> Int { @per_metered_mwh() * price_units_in_cent }

// Wear is counted this much more finely, since it's paid on stored energy, and by the hour.
spec fn Terms.wear_scale(self) -> Int { hundred_percent * @share_out() * minutes_in_hour }

pub spec fn Terms.per_wear_cent(self) -> Int { @per_cent() * @wear_scale() }

pub spec fn Terms.charge_of(self, mwh: Amount) -> Int {
  @per_metered_mwh() * (mwh.units * (hundred_percent / kwh_in_mwh) * @share_out())
}

pub spec fn Terms.at_start(self) -> Sums {
  charge = @charge_of(@battery.start_charge_mwh)
  Sums { charge, bought: 0, sold: 0, cash: 0, fees: 0, wear: 0 }
}

// What an interval pays for ending at this charge.
pub spec fn Terms.high_charge_cost(self, charge: Int) -> Int {
  above = max(charge - @charge_of(@battery.high_charge_mwh else 0), 0)
  above * (@battery.high_charge_cost_per_mwh_hour else 0).units * @minutes
}

pub spec fn Terms.after_trade(self, before: Sums, action: Action, interval: Interval) -> Sums {
  bought = if action is :charge(mw) { mw * @minutes } else { 0 }
  sold = if action is :discharge(mw) { mw * @minutes } else { 0 }
  stored = bought * (@share_in() * @share_out())
  drawn = sold * (hundred_percent * hundred_percent)
  buy_fee = (@battery.buy_fee_per_mwh else 0).units + (interval.buy_fee else 0).units
  sell_fee = (@battery.sell_fee_per_mwh else 0).units + (interval.sell_fee else 0).units
  Sums {
    charge: before.charge + stored - drawn,
    bought: before.bought + bought,
    sold: before.sold + sold,
    cash: before.cash + (sold - bought) * interval.price.units,
    fees: before.fees + bought * buy_fee + sold * sell_fee,
    wear: before.wear + drawn * ((@battery.wear_cost_per_mwh else 0).units * minutes_in_hour),
  }
}

// The action is held through each of these intervals, and each pays for the charge at its end.
pub spec fn Terms.after_row(self, start: Sums, action: Action, intervals: [Interval]) -> Sums {
  last = intervals.last() else return start
  traded = @after_trade(@after_row(start, action, intervals[..intervals.size - 1]), action, last)
  Sums { ..traded, wear: traded.wear + @high_charge_cost(traded.charge) }
}

pub spec fn Terms.after_rows(self, count: Int, plan: Plan, intervals: [Interval]) -> Sums {
  require 0 <= count <= plan.rows.size, covered(plan.rows) == intervals.size

  if count == 0 { return @at_start() }
  before = @after_rows(count - 1, plan, intervals)
  @after_row(before, plan.rows[count - 1].action, plan.intervals_of(count - 1, intervals))
}

// The printed number is within one in its last place of numerator / denominator.
pub spec fn is_close(printed: Int, numerator: Int, denominator: Int) -> Bool {
  opaque
  -denominator <= printed * denominator - numerator <= denominator
}

pub spec fn Terms.is_row_right(self, row: Row, before: Sums, after: Sums) -> Bool {
  row.action is not :charge(0) | :discharge(0)
    and is_close(row.charge_mwh.units, after.charge * wh_in_mwh, @per_stored_mwh())
    and is_close(row.cash.units, after.cash - before.cash, @per_cent())
    and if @shows_costs {
      is_close(row.fees.units, after.fees - before.fees, @per_cent())
        and is_close(row.wear.units, after.wear - before.wear, @per_wear_cent())
    }
}

// Full cycles are what's taken out of the battery, divided by its capacity.
pub spec fn Terms.are_cycles_right(self, totals: Totals, all: Sums) -> Bool {
  if @battery.capacity_mwh == 0 { return totals.full_cycles == 0 }
  is_close(
    totals.full_cycles.units,
    all.sold * (hundred_percent * kwh_in_mwh * hundredths_in_cycle),
    @per_metered_mwh() * @share_out() * @battery.capacity_mwh.units,
  )
}

pub spec fn Terms.are_totals_right(self, plan: Plan, all: Sums) -> Bool {
  totals = plan.totals else return is_close(plan.profit.units, all.cash, @per_cent())
  profit = (all.cash - all.fees) * @wear_scale() - all.wear
  is_close(totals.bought_kwh, all.bought * kwh_in_mwh, @per_metered_mwh())
    and is_close(totals.sold_kwh, all.sold * kwh_in_mwh, @per_metered_mwh())
    and @are_cycles_right(totals, all)
    and is_close(totals.cash.units, all.cash, @per_cent())
    and is_close(totals.fees.units, all.fees, @per_cent())
    and is_close(totals.wear.units, all.wear, @per_wear_cent())
    and is_close(plan.profit.units, profit, @per_wear_cent())
}

pub spec fn Terms.can_follow_row(self, at: Int, plan: Plan, intervals: [Interval]) -> Bool {
  require 0 <= at < plan.rows.size, covered(plan.rows) == intervals.size

  before = @after_rows(at, plan, intervals)
  @is_row_right(plan.rows[at], before, @after_rows(at + 1, plan, intervals))
}

// Following the printed powers gives every printed charge to within a Wh, and every row's cash and
// the profit to within a cent. No row asks for a charge or a discharge at no power. If the plan has
// totals, the same goes for them, and for every row's fees and wear.
pub spec fn can_be_followed(plan: Plan, battery: Battery, intervals: [Interval]) -> Bool {
  terms = Terms {
    battery,
    minutes: plan.minutes,
    power_places: plan.power_places,
    shows_costs: plan.totals is not none,
  }

  covered(plan.rows) == intervals.size
    and (every at in 0..plan.rows.size { terms.can_follow_row(at, plan, intervals) })
    and terms.are_totals_right(plan, terms.after_rows(plan.rows.size, plan, intervals))
}
