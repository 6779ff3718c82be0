// Converts between the owner's units and the search's.
//
// The search's unit of energy is small enough that the capacity, and an interval at full power in
// either direction, are whole numbers of it after losses. Its unit of money makes each interval's
// cash whole too. So nothing is rounded on the way in, and the limits are the battery's own.
import ./battery { Amount, Battery, Loss }
import ./forecast { Price }
import ./model { Limits, Rates }

// The length of an interval.
pub type Minutes = Int where it >= 1

// MW or MWh as they're printed, to the nearest W or Wh.
pub type Reading = Decimal(6)
pub type Money = Decimal(2)

// A share of some energy, in hundredths of a percent.
const whole = 10_000
type Share = Int where 1 <= it <= whole

// The most money that a forecast may put at stake. That's at most 6e36 of the search's units, and
// no number in the search is over four times the stake, so all of them fit in an i128.
pub const max_stake = 1_000_000_000_000

pub data Scale { battery: Battery, minutes: Minutes }

fn kept(loss: Loss) -> Share { whole - loss.units }

// The share of bought energy that can be sold again, out of `whole` squared.
fn Scale.round_trip(self) -> Int {
  kept(@battery.charge_loss_percent) * kept(@battery.discharge_loss_percent)
}

fn Scale.energy_per_kwh(self) -> Int { 60 * whole * kept(@battery.discharge_loss_percent) }

// The energy that's stored by charging at 1 kW for an interval.
fn Scale.rise_per_kw(self) -> i128 { i128(@minutes) * @round_trip() }

// The energy that's given up by discharging at 1 kW for an interval.
fn Scale.fall_per_kw(self) -> i128 { i128(@minutes) * whole * whole }

// At a price of 0.0001, buying a kWh costs 60 * whole * whole * round_trip() units of money, and
// 100,000 of those make a cent.
fn Scale.money_per_cent(self) -> i128 { i128(@round_trip()) * 60 * whole * whole * 100_000 }

fn Scale.energy(self, amount: Amount) -> Int { amount.units * @energy_per_kwh() }

pub fn Scale.limits(self) -> Limits {
  capacity = @energy(@battery.capacity_mwh)

  // Whatever the power, no move can be larger than the battery.
  Limits {
    capacity,
    max_rise: Int(min(@rise_per_kw() * @battery.max_charge_mw.units, capacity)),
    max_fall: Int(min(@fall_per_kw() * @battery.max_discharge_mw.units, capacity)),
    start: @energy(@battery.start_charge_mwh),
    end: @energy(@battery.final_charge_mwh),
  }
}

pub fn Scale.rates(self, price: Price) -> Rates {
  Rates { buy: i128(price.units) * whole * whole, sell: i128(price.units) * @round_trip() }
}

// The cost of the largest move in every interval, and of a full battery at the most extreme price,
// with no regard to sign. It's none if that overflows.
fn Scale.stake(self, prices: [Price]) -> i128? {
  limits = @limits()
  rates = prices.map(price => @rates(price).buy.abs())
  var total = try (rates.max() else 0).checked_mul(limits.capacity)
  for rate in rates {
    total = try total.checked_add(try rate.checked_mul(max(limits.max_rise, limits.max_fall)))
  }

  total
}

// Returns whether the search can do its arithmetic on these prices.
pub fn Scale.can_count(self, prices: [Price]) -> Bool {
  @stake(prices) is some(stake) and stake <= @money_per_cent() * 100 * max_stake
}

fn divide(amount: i128, unit: i128, rounding: Round) -> Int {
  require unit >= 1

  Int(amount.div_round(unit, rounding) else never)
}

pub fn Scale.mwh(self, energy: Int, rounding: Round = :half_even) -> Reading {
  Reading.units(divide(i128(energy) * 1000, @energy_per_kwh(), rounding))
}

// The power at the meter that stores this much energy in an interval.
pub fn Scale.charging_mw(self, rise: Int) -> Reading {
  Reading.units(divide(i128(rise) * 1000, @rise_per_kw(), :half_even))
}

// The power at the meter that takes this much energy out in an interval.
pub fn Scale.discharging_mw(self, fall: Int) -> Reading {
  Reading.units(divide(i128(fall) * 1000, @fall_per_kw(), :half_even))
}

pub fn Scale.money(self, cash: i128) -> Money {
  Money.units(divide(cash, @money_per_cent(), :half_even))
}
