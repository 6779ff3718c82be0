// Converts the owner's units to the search's. Two parts share its private factors: stake.stet
// limits the money that can be counted, and rounding.stet turns the search's answers into printed
// figures.
//
// The search's unit of energy is small enough that the capacity, and an interval at full power in
// either direction, are whole numbers of it after losses. Its unit of money makes each interval's
// cash and costs whole too. So nothing is rounded on the way in, and the limits are the battery's
// own.
part rounding, stake

import ./battery { Amount, Battery, Loss }
import ./forecast { Interval, Price }
import ./model { Limits, Rates }
import ./power { Places, Power }

// The length of an interval.
pub type Minutes = Int where it >= 1

// The number of neighbouring intervals that one row of a plan covers.
pub type Span = Int where it >= 1

// A share of some energy, in hundredths of a percent.
const whole = 10_000
type Share = Int where 1 <= it <= whole

pub data Scale { battery: Battery, minutes: Minutes }

fn kept(loss: Loss) -> Share { whole - loss.units }

// The share of bought energy that can be sold again, out of `whole` squared.
fn Scale.round_trip(self) -> Int {
  kept(@battery.charge_loss_percent) * kept(@battery.discharge_loss_percent)
}

fn Scale.energy_per_kwh(self) -> Int { 60 * whole * kept(@battery.discharge_loss_percent) }

// The energy that's stored by charging at 1 kW for an interval.
fn Scale.rise_per_kw(self) -> i128 { i128(@minutes) * @round_trip() }

// The energy that's given up by discharging at 1 kW for an interval.
fn Scale.fall_per_kw(self) -> i128 { i128(@minutes) * whole * whole }

// At a price of 0.0001, a kWh is worth 3 * 60 * whole * whole * round_trip() units of money, and
// 100,000 of those make a cent. The 3 keeps a minute's share of a cost for each hour whole.
fn Scale.money_per_cent(self) -> i128 { i128(@round_trip()) * 3 * 60 * whole * whole * 100_000 }

fn Scale.energy(self, amount: Amount) -> Int { amount.units * @energy_per_kwh() }

// Storing this much in an interval is within the top charging power. The meter sees the energy
// before the loss, so that's rise / energy_per_kwh / share kWh, in minutes / 60 hours.
spec fn Scale.can_store(self, rise: Int) -> Bool {
  share = 10_000 - @battery.charge_loss_percent.units
  rise * 10_000 * 60 <= @battery.max_charge_mw.units * @minutes * share * @energy_per_kwh()
}

// Giving up this much in an interval is within the top discharging power. The meter sees the energy
// after the loss, so that's fall / energy_per_kwh * share kWh.
spec fn Scale.can_give_up(self, fall: Int) -> Bool {
  share = 10_000 - @battery.discharge_loss_percent.units
  fall * share * 60 <= @battery.max_discharge_mw.units * @minutes * 10_000 * @energy_per_kwh()
}

pub fn Scale.limits(self) -> Limits {
  claim result.capacity == @battery.capacity_mwh.units * @energy_per_kwh()
  claim result.start == @battery.start_charge_mwh.units * @energy_per_kwh()
  claim result.end == @battery.final_charge_mwh.units * @energy_per_kwh()
  claim every rise in 0..=result.capacity { result.allows(rise) == @can_store(rise) }
  claim every fall in 0..=result.capacity { result.allows(-fall) == @can_give_up(fall) }

  capacity = @energy(@battery.capacity_mwh)

  // Whatever the power, no move can be larger than the battery.
  Limits {
    capacity,
    max_rise: Int(min(@rise_per_kw() * @battery.max_charge_mw.units, capacity)),
    max_fall: Int(min(@fall_per_kw() * @battery.max_discharge_mw.units, capacity)),
    start: @energy(@battery.start_charge_mwh),
    end: @energy(@battery.final_charge_mwh),
  }
}

// Whatever the costs, the same plans are possible, so the same final charges can be reached.
pub proof fn costs_change_no_limit(scale: Scale) {
  spec free = Battery {
    ..scale.battery,
    wear_cost_per_mwh: none,
    high_charge_mwh: none,
    high_charge_cost_per_mwh_hour: none,
    buy_fee_per_mwh: none,
    sell_fee_per_mwh: none,
  }

  claim scale.limits() == Scale { ..scale, battery: free }.limits()
}

// A kWh at the meter is worth price / 100,000 cents, where the price is in a Price's units. Storing
// one takes 1 / share of them, and giving one up yields share of them.
spec fn Scale.is_at_meter(self, rates: Rates, buy_price: Int, sell_price: Int) -> Bool {
  rates.buy * @energy_per_kwh() * (10_000 - @battery.charge_loss_percent.units) * 100_000
      == buy_price * 10_000 * @money_per_cent()
    and rates.sell * @energy_per_kwh() * 10_000 * 100_000
      == sell_price * (10_000 - @battery.discharge_loss_percent.units) * @money_per_cent()
    and rates.high_charge_rate == 0
}

spec fn size_of(amount: Int) -> Int { max(amount, -amount) }

fn Scale.at_meter(self, buy_price: i128, sell_price: i128) -> Rates {
  claim @is_at_meter(result, buy_price, sell_price)
  claim size_of(result.sell) <= size_of(sell_price) * 3 * 10_000 * 10_000

  Rates { buy: buy_price * 3 * whole * whole, sell: sell_price * 3 * @round_trip() }
}

pub fn Scale.cash_rates(self, interval: Interval) -> Rates {
  claim @is_at_meter(result, interval.price.units, interval.price.units)

  @at_meter(interval.price.units, interval.price.units)
}

spec fn Scale.buy_fee(self, interval: Interval) -> Int {
  (@battery.buy_fee_per_mwh else 0).units + (interval.buy_fee else 0).units
}

spec fn Scale.sell_fee(self, interval: Interval) -> Int {
  (@battery.sell_fee_per_mwh else 0).units + (interval.sell_fee else 0).units
}

// The battery's fees add to the forecast's. They make buying dearer, and selling earn less.
pub fn Scale.fee_rates(self, interval: Interval) -> Rates {
  claim @is_at_meter(result, @buy_fee(interval), -@sell_fee(interval))

  buy_fee = i128((@battery.buy_fee_per_mwh else 0).units) + (interval.buy_fee else 0).units
  sell_fee = i128((@battery.sell_fee_per_mwh else 0).units) + (interval.sell_fee else 0).units
  @at_meter(buy_fee, -sell_fee)
}

// Sixty times what it costs to hold a MWh of high charge for an interval.
spec fn Scale.high_charge_price(self) -> Int {
  (@battery.high_charge_cost_per_mwh_hour else 0).units * @minutes
}

pub fn Scale.wear_rates(self) -> Rates {
  // Wear is paid on all of a kWh that's taken out, with no loss, and not on one that's stored.
  claim result.buy == 0
  claim -result.sell * @energy_per_kwh() * 100_000
    == (@battery.wear_cost_per_mwh else 0).units * @money_per_cent()

  claim -3 * 10_000 * 10_000 * (@battery.wear_cost_per_mwh else 0).units <= result.sell <= 0

  // A kWh above the high level pays its cost for minutes / 60 hours.
  claim result.high_charge == (@battery.high_charge_mwh else 0).units * @energy_per_kwh()
  claim result.high_charge_rate * @energy_per_kwh() * 100_000 * 60
    == (@battery.high_charge_cost_per_mwh_hour else 0).units * @minutes * @money_per_cent()
  claim 0 <= result.high_charge_rate * 60 <= 3 * 10_000 * 10_000 * @high_charge_price()

  share = i128(kept(@battery.charge_loss_percent))
  Rates {
    buy: 0,
    sell: -share * (3 * whole) * (@battery.wear_cost_per_mwh else 0).units,
    high_charge_rate: share * (3 * whole / 60)
      * (@battery.high_charge_cost_per_mwh_hour else 0).units * @minutes,
    high_charge: @energy(@battery.high_charge_mwh else 0),
  }
}

// The rates that the search plans for.
pub fn Scale.rates(self, interval: Interval) -> Rates {
  claim every move: Int {
    every charge: Int {
      result.leaves(move, charge)
        == @cash_rates(interval).leaves(move, charge)
          + @fee_rates(interval).leaves(move, charge)
          + @wear_rates().leaves(move, charge)
    }
  }

  // Costs of zero leave every move worth what its price alone makes it, so they change no plan.
  claim if @buy_fee(interval) == 0
      and @sell_fee(interval) == 0
      and (@battery.wear_cost_per_mwh else 0) == 0
      and (@battery.high_charge_cost_per_mwh_hour else 0) == 0 {
    result.buy == @cash_rates(interval).buy
      and result.sell == @cash_rates(interval).sell
      and result.high_charge_rate == 0
  }

  (cash, fees, wear) = (@cash_rates(interval), @fee_rates(interval), @wear_rates())
  Rates { ..wear, buy: cash.buy + fees.buy, sell: cash.sell + fees.sell + wear.sell }
}
