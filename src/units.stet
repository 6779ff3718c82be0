// Converts between the owner's units and the search's.
//
// The search's unit of energy is small enough that the capacity, and an interval at full power in
// either direction, are whole numbers of it after losses. Its unit of money makes each interval's
// cash and costs whole too. So nothing is rounded on the way in, and the limits are the battery's
// own.
import ./battery { Amount, Battery, Loss }
import ./forecast { Interval, Price }
import ./model { Limits, Rates }
import ./power { Places, Power }

// The length of an interval.
pub type Minutes = Int where it >= 1

// The number of neighbouring intervals that one row of a plan covers.
pub type Span = Int where it >= 1

// MWh as they're printed, to the nearest Wh.
pub type Reading = Decimal(6)
pub type Money = Decimal(2)
pub type Cycles = Decimal(2)

// A total at the meter. With heavy losses, a long plan can buy more of them than fit in an Int.
pub type Kwh = i128

// A share of some energy, in hundredths of a percent.
const whole = 10_000
type Share = Int where 1 <= it <= whole

// The most money that a forecast may put at stake. That's at most 1.8e37 of the search's units, and
// no number in the search is over four times the stake, so all of them fit in an i128.
pub const max_stake = 1_000_000_000_000

pub data Scale { battery: Battery, minutes: Minutes }

fn kept(loss: Loss) -> Share { whole - loss.units }

// The share of bought energy that can be sold again, out of `whole` squared.
fn Scale.round_trip(self) -> Int {
  kept(@battery.charge_loss_percent) * kept(@battery.discharge_loss_percent)
}

fn Scale.energy_per_kwh(self) -> Int { 60 * whole * kept(@battery.discharge_loss_percent) }

// The energy that's stored by charging at 1 kW for an interval.
fn Scale.rise_per_kw(self) -> i128 { i128(@minutes) * @round_trip() }

// The energy that's given up by discharging at 1 kW for an interval.
fn Scale.fall_per_kw(self) -> i128 { i128(@minutes) * whole * whole }

// At a price of 0.0001, a kWh is worth 3 * 60 * whole * whole * round_trip() units of money, and
// 100,000 of those make a cent. The 3 keeps a minute's share of a cost for each hour whole.
fn Scale.money_per_cent(self) -> i128 { i128(@round_trip()) * 3 * 60 * whole * whole * 100_000 }

fn Scale.energy(self, amount: Amount) -> Int { amount.units * @energy_per_kwh() }

// Storing this much in an interval is within the top charging power. The meter sees the energy
// before the loss, so that's rise / energy_per_kwh / share kWh, in minutes / 60 hours.
spec fn Scale.can_store(self, rise: Int) -> Bool {
  share = 10_000 - @battery.charge_loss_percent.units
  rise * 10_000 * 60 <= @battery.max_charge_mw.units * @minutes * share * @energy_per_kwh()
}

// Giving up this much in an interval is within the top discharging power. The meter sees the energy
// after the loss, so that's fall / energy_per_kwh * share kWh.
spec fn Scale.can_give_up(self, fall: Int) -> Bool {
  share = 10_000 - @battery.discharge_loss_percent.units
  fall * share * 60 <= @battery.max_discharge_mw.units * @minutes * 10_000 * @energy_per_kwh()
}

pub fn Scale.limits(self) -> Limits {
  claim result.capacity == @battery.capacity_mwh.units * @energy_per_kwh()
  claim result.start == @battery.start_charge_mwh.units * @energy_per_kwh()
  claim result.end == @battery.final_charge_mwh.units * @energy_per_kwh()
  claim every rise in 0..=result.capacity { result.allows(rise) == @can_store(rise) }
  claim every fall in 0..=result.capacity { result.allows(-fall) == @can_give_up(fall) }

  capacity = @energy(@battery.capacity_mwh)

  // Whatever the power, no move can be larger than the battery.
  Limits {
    capacity,
    max_rise: Int(min(@rise_per_kw() * @battery.max_charge_mw.units, capacity)),
    max_fall: Int(min(@fall_per_kw() * @battery.max_discharge_mw.units, capacity)),
    start: @energy(@battery.start_charge_mwh),
    end: @energy(@battery.final_charge_mwh),
  }
}

// Whatever the costs, the same plans are possible, so the same final charges can be reached.
pub proof fn costs_change_no_limit(scale: Scale) {
  spec free = Battery {
    ..scale.battery,
    wear_cost_per_mwh: none,
    high_charge_mwh: none,
    high_charge_cost_per_mwh_hour: none,
    buy_fee_per_mwh: none,
    sell_fee_per_mwh: none,
  }

  claim scale.limits() == Scale { ..scale, battery: free }.limits()
}

// A kWh at the meter is worth price / 100,000 cents, where the price is in a Price's units. Storing
// one takes 1 / share of them, and giving one up yields share of them.
spec fn Scale.is_at_meter(self, rates: Rates, buy_price: Int, sell_price: Int) -> Bool {
  rates.buy * @energy_per_kwh() * (10_000 - @battery.charge_loss_percent.units) * 100_000
      == buy_price * 10_000 * @money_per_cent()
    and rates.sell * @energy_per_kwh() * 10_000 * 100_000
      == sell_price * (10_000 - @battery.discharge_loss_percent.units) * @money_per_cent()
    and rates.high_charge_rate == 0
}

fn Scale.at_meter(self, buy_price: i128, sell_price: i128) -> Rates {
  claim @is_at_meter(result, buy_price, sell_price)
  claim size_of(result.sell) <= size_of(sell_price) * 3 * 10_000 * 10_000

  Rates { buy: buy_price * 3 * whole * whole, sell: sell_price * 3 * @round_trip() }
}

pub fn Scale.cash_rates(self, interval: Interval) -> Rates {
  claim @is_at_meter(result, interval.price.units, interval.price.units)

  @at_meter(interval.price.units, interval.price.units)
}

spec fn Scale.buy_fee(self, interval: Interval) -> Int {
  (@battery.buy_fee_per_mwh else 0).units + (interval.buy_fee else 0).units
}

spec fn Scale.sell_fee(self, interval: Interval) -> Int {
  (@battery.sell_fee_per_mwh else 0).units + (interval.sell_fee else 0).units
}

// The battery's fees add to the forecast's. They make buying dearer, and selling earn less.
pub fn Scale.fee_rates(self, interval: Interval) -> Rates {
  claim @is_at_meter(result, @buy_fee(interval), -@sell_fee(interval))

  buy_fee = i128((@battery.buy_fee_per_mwh else 0).units) + (interval.buy_fee else 0).units
  sell_fee = i128((@battery.sell_fee_per_mwh else 0).units) + (interval.sell_fee else 0).units
  @at_meter(buy_fee, -sell_fee)
}

pub fn Scale.wear_rates(self) -> Rates {
  // Wear is paid on all of a kWh that's taken out, with no loss, and not on one that's stored.
  claim result.buy == 0
  claim -result.sell * @energy_per_kwh() * 100_000
    == (@battery.wear_cost_per_mwh else 0).units * @money_per_cent()

  claim -3 * 10_000 * 10_000 * (@battery.wear_cost_per_mwh else 0).units <= result.sell <= 0

  // A kWh above the high level pays its cost for minutes / 60 hours.
  claim result.high_charge == (@battery.high_charge_mwh else 0).units * @energy_per_kwh()
  claim result.high_charge_rate * @energy_per_kwh() * 100_000 * 60
    == (@battery.high_charge_cost_per_mwh_hour else 0).units * @minutes * @money_per_cent()
  claim 0 <= result.high_charge_rate * 60 <= 3 * 10_000 * 10_000 * @high_charge_price()

  share = i128(kept(@battery.charge_loss_percent))
  Rates {
    buy: 0,
    sell: -share * (3 * whole) * (@battery.wear_cost_per_mwh else 0).units,
    high_charge_rate: share * (3 * whole / 60)
      * (@battery.high_charge_cost_per_mwh_hour else 0).units * @minutes,
    high_charge: @energy(@battery.high_charge_mwh else 0),
  }
}

// The rates that the search plans for.
pub fn Scale.rates(self, interval: Interval) -> Rates {
  claim every move: Int {
    every charge: Int {
      result.leaves(move, charge)
        == @cash_rates(interval).leaves(move, charge)
          + @fee_rates(interval).leaves(move, charge)
          + @wear_rates().leaves(move, charge)
    }
  }

  // Costs of zero leave every move worth what its price alone makes it, so they change no plan.
  claim if @buy_fee(interval) == 0
      and @sell_fee(interval) == 0
      and (@battery.wear_cost_per_mwh else 0) == 0
      and (@battery.high_charge_cost_per_mwh_hour else 0) == 0 {
    result.buy == @cash_rates(interval).buy
      and result.sell == @cash_rates(interval).sell
      and result.high_charge_rate == 0
  }

  (cash, fees, wear) = (@cash_rates(interval), @fee_rates(interval), @wear_rates())
  Rates { ..wear, buy: cash.buy + fees.buy, sell: cash.sell + fees.sell + wear.sell }
}

// The most money that changes hands for a unit of energy, in either direction. A credit doesn't
// cancel a price here, since each of them is also counted by itself.
fn Scale.gross_rate(self, interval: Interval) -> i128 {
  claim 0 <= result <= @gross_price(interval) * 3 * 10_000 * 10_000

  (cash, fees, wear) = (@cash_rates(interval), @fee_rates(interval), @wear_rates())
  max(cash.buy.abs() + fees.buy.abs(), cash.sell.abs() + fees.sell.abs() + wear.sell.abs())
}

// The interval's price, fees and wear for a MWh, added up with no regard to sign.
spec fn Scale.gross_price(self, interval: Interval) -> Int {
  size_of(interval.price.units)
    + size_of(@buy_fee(interval))
    + size_of(@sell_fee(interval))
    + (@battery.wear_cost_per_mwh else 0).units
}

spec fn size_of(amount: Int) -> Int { max(amount, -amount) }

// Sixty times what it costs to hold a MWh of high charge for an interval.
spec fn Scale.high_charge_price(self) -> Int {
  (@battery.high_charge_cost_per_mwh_hour else 0).units * @minutes
}

// No interval's gross price, with the cost of a high charge for that long, is above the highest.
spec fn Scale.are_within(self, intervals: [Interval], highest: Price) -> Bool {
  highest >= 0 and every interval in intervals {
    @gross_price(interval) * 60 + @high_charge_price() <= highest.units * 60
  }
}

// The cost of filling the battery at this price, so many times.
spec fn Scale.cost_of_fills(self, price: Price, fills: Int) -> Int {
  price.units * 3 * 10_000 * 10_000 * @limits().capacity * fills
}

// The cost of the largest move in every interval, and of a full battery in the dearest one, with no
// regard to sign. A high charge's cost counts on the whole capacity, since the search's lines run
// back to empty. It's none if that overflows.
fn Scale.stake(self, intervals: [Interval]) -> i128? {
  claim every highest: Price {
    most = @cost_of_fills(highest, intervals.size + 1)
    if @are_within(intervals, highest) and most <= i128.max_value() {
      result is some(stake) and stake <= most
    }
  }

  limits = @limits()
  rates = intervals.map(interval => @gross_rate(interval))
  high_charge_rate = @wear_rates().high_charge_rate
  top_rate = rates.max() else 0
  largest_move = max(limits.max_rise, limits.max_fall)
  prove every highest: Price {
    if @are_within(intervals, highest) {
      0
        <= top_rate * limits.capacity
        <= @cost_of_fills(highest, 1)
        <= @cost_of_fills(highest, intervals.size + 1)
    }
  } by {
    prove 0 <= top_rate <= highest.units * 3 * 10_000 * 10_000
  }

  var total = try top_rate.checked_mul(limits.capacity)
  for at, rate in rates {
    invariant total >= 0 and every highest: Price {
      if @are_within(intervals, highest) { total <= @cost_of_fills(highest, at + 1) }
    }

    prove every highest: Price {
      if @are_within(intervals, highest) {
        0 <= rate * largest_move
          and 0 <= high_charge_rate * limits.capacity
          and total + rate * largest_move + high_charge_rate * limits.capacity
            <= @cost_of_fills(highest, at + 2)
            <= @cost_of_fills(highest, intervals.size + 1)
      }
    } by {
      prove rate >= 0
        and high_charge_rate >= 0
        and rate + high_charge_rate <= highest.units * 3 * 10_000 * 10_000
      prove rate * largest_move + high_charge_rate * limits.capacity <= @cost_of_fills(highest, 1)
    }

    total = try total.checked_add(try rate.checked_mul(largest_move))
    total = try total.checked_add(try high_charge_rate.checked_mul(limits.capacity))
  }

  total
}

// Returns whether the search can do its arithmetic on these prices and costs.
pub fn Scale.can_count(self, intervals: [Interval]) -> Bool {
  // They're accepted if filling the battery at the highest gross price, once for each interval and
  // once more, would cost no more than the limit.
  claim every highest: Price {
    if @are_within(intervals, highest)
        and highest.units * @battery.capacity_mwh.units * (intervals.size + 1)
          <= max_stake * 1000 * (10_000 - @battery.charge_loss_percent.units) {
      result
    }
  }

  @stake(intervals) is some(stake) and stake <= @money_per_cent() * 100 * max_stake
}

// No whole number is closer to the fraction than `rounded`.
spec fn is_nearest(rounded: Int, numerator: Int, denominator: Int) -> Bool {
  -denominator <= 2 * (rounded * denominator - numerator) <= denominator
}

// It's the nearest, and of two that are equally near, it's the even one.
spec fn is_rounded(rounded: Int, numerator: Int, denominator: Int) -> Bool {
  is_nearest(rounded, numerator, denominator)
    and if 2 * size_of(rounded * denominator - numerator) == denominator { rounded % 2 == 0 }
}

pub spec fn Scale.is_mwh(self, mwh: Reading, energy: Int) -> Bool {
  is_nearest(mwh.units, energy * 1000, @energy_per_kwh())
}

pub spec fn Scale.is_mwh_rounded_down(self, mwh: Reading, energy: Int) -> Bool {
  0 <= energy * 1000 - mwh.units * @energy_per_kwh() < @energy_per_kwh()
}

pub spec fn Scale.is_mwh_rounded_up(self, mwh: Reading, energy: Int) -> Bool {
  0 <= mwh.units * @energy_per_kwh() - energy * 1000 < @energy_per_kwh()
}

pub spec fn Scale.is_charging_mw(self, mw: Power, places: Places, rise: Int, span: Span) -> Bool {
  share = 10_000 - @battery.charge_loss_percent.units
  minutes = @minutes * span
  is_nearest(mw, rise * pow10(places) * 10_000 * 60, 1000 * minutes * share * @energy_per_kwh())
}

pub spec fn Scale.is_discharging_mw(
  self,
  mw: Power,
  places: Places,
  fall: Int,
  span: Span,
) -> Bool {
  share = 10_000 - @battery.discharge_loss_percent.units
  minutes = @minutes * span
  is_nearest(mw, fall * pow10(places) * share * 60, 1000 * minutes * 10_000 * @energy_per_kwh())
}

pub spec fn is_within(mw: Power, places: Places, top_mw: Amount) -> Bool {
  0 <= mw * 1000 <= top_mw.units * pow10(places)
}

pub spec fn Scale.is_money(self, money: Money, cash: Int) -> Bool {
  is_rounded(money.units, cash, @money_per_cent())
}

fn divide(amount: i128, unit: i128, rounding: Round) -> Int {
  require unit >= 1

  Int(amount.div_round(unit, rounding) else never)
}

pub fn Scale.mwh(self, energy: Int, rounding: Round = :half_even) -> Reading {
  claim if rounding is :half_even { @is_mwh(result, energy) }
  claim if rounding is :floor { @is_mwh_rounded_down(result, energy) }
  claim if rounding is :ceiling { @is_mwh_rounded_up(result, energy) }

  // Rounding never takes a charge outside the battery, or away from the final charge.
  claim if @limits().holds(energy) { 0 <= result.units <= @battery.capacity_mwh.units * 1000 }
  claim if energy == @limits().end { result.units == @battery.final_charge_mwh.units * 1000 }

  Reading.units(divide(i128(energy) * 1000, @energy_per_kwh(), rounding))
}

fn power_for(energy: Int, energy_per_kw: i128, places: Places) -> Power {
  require energy_per_kw >= 1
  claim is_nearest(result, energy * pow10(places), 1000 * energy_per_kw)
  claim every top_mw: Amount {
    if 0 <= energy <= top_mw.units * energy_per_kw { is_within(result, places, top_mw) }
  }

  per_kw = power.per_kw(places)
  rounded = i128(energy).mul_div(per_kw, energy_per_kw, :half_even)
    else panic("a power has only as many places as the plan needs")
  prove every top_mw: Amount {
    if 0 <= energy <= top_mw.units * energy_per_kw { 0 <= rounded <= top_mw.units * per_kw }
  } by {
    prove energy * per_kw <= top_mw.units * per_kw * energy_per_kw
  }

  rounded
}

// The power at the meter that stores this much energy, if it's held for so many intervals.
pub fn Scale.charging_mw(self, rise: Int, places: Places, span: Span = 1) -> Power {
  claim @is_charging_mw(result, places, rise, span)
  claim if 0 <= rise <= @limits().max_rise * span {
    is_within(result, places, @battery.max_charge_mw)
  }

  power_for(rise, @rise_per_kw() * span, places)
}

// The power at the meter that takes this much energy out, if it's held for so many intervals.
pub fn Scale.discharging_mw(self, fall: Int, places: Places, span: Span = 1) -> Power {
  claim @is_discharging_mw(result, places, fall, span)
  claim if 0 <= fall <= @limits().max_fall * span {
    is_within(result, places, @battery.max_discharge_mw)
  }

  power_for(fall, @fall_per_kw() * span, places)
}

pub fn Scale.money(self, cash: i128) -> Money {
  claim @is_money(result, cash)

  Money.units(divide(cash, @money_per_cent(), :half_even))
}

// Storing this much energy takes 1 / share of it at the meter.
pub spec fn Scale.is_bought_kwh(self, kwh: Kwh, stored: Int) -> Bool {
  share = 10_000 - @battery.charge_loss_percent.units
  is_rounded(kwh, stored * 10_000, share * @energy_per_kwh())
}

// Taking this much energy out yields share of it at the meter.
pub spec fn Scale.is_sold_kwh(self, kwh: Kwh, drawn: Int) -> Bool {
  share = 10_000 - @battery.discharge_loss_percent.units
  is_rounded(kwh, drawn * share, 10_000 * @energy_per_kwh())
}

pub spec fn Scale.is_cycles(self, cycles: Cycles, drawn: Int) -> Bool {
  capacity = @battery.capacity_mwh.units * @energy_per_kwh()
  if capacity == 0 { cycles == 0 } else { is_rounded(cycles.units, drawn * 100, capacity) }
}

pub fn Scale.bought_kwh(self, stored: i128) -> Kwh {
  claim @is_bought_kwh(result, stored)

  stored.div_round(60 * @round_trip(), :half_even) else never
}

pub fn Scale.sold_kwh(self, drawn: i128) -> Kwh {
  claim @is_sold_kwh(result, drawn)

  drawn.div_round(60 * whole * whole, :half_even) else never
}

pub fn Scale.cycles(self, drawn: i128) -> Cycles {
  claim @is_cycles(result, drawn)

  capacity = @energy(@battery.capacity_mwh)
  if capacity == 0 { 0 } else { Cycles.units(divide(drawn * 100, capacity, :half_even)) }
}
