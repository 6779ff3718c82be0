// Rounds the search's exact amounts to the figures that are printed.
part of units

// MWh as they're printed, to the nearest Wh.
pub type Reading = Decimal(6)
pub type Money = Decimal(2)
pub type Cycles = Decimal(2)

// A total at the meter. With heavy losses, a long plan can buy more of them than fit in an Int.
pub type Kwh = i128

// No whole number is closer to the fraction than `rounded`.
spec fn is_nearest(rounded: Int, numerator: Int, denominator: Int) -> Bool {
  -denominator <= 2 * (rounded * denominator - numerator) <= denominator
}

// It's the nearest, and of two that are equally near, it's the even one.
spec fn is_rounded(rounded: Int, numerator: Int, denominator: Int) -> Bool {
  is_nearest(rounded, numerator, denominator)
    and if 2 * size_of(rounded * denominator - numerator) == denominator { rounded % 2 == 0 }
}

pub spec fn Scale.is_mwh(self, mwh: Reading, energy: Int) -> Bool {
  is_nearest(mwh.units, energy * 1000, @energy_per_kwh())
}

pub spec fn Scale.is_mwh_rounded_down(self, mwh: Reading, energy: Int) -> Bool {
  0 <= energy * 1000 - mwh.units * @energy_per_kwh() < @energy_per_kwh()
}

pub spec fn Scale.is_mwh_rounded_up(self, mwh: Reading, energy: Int) -> Bool {
  0 <= mwh.units * @energy_per_kwh() - energy * 1000 < @energy_per_kwh()
}

pub spec fn Scale.is_charging_mw(self, mw: Power, places: Places, rise: Int, span: Span) -> Bool {
  share = 10_000 - @battery.charge_loss_percent.units
  minutes = @minutes * span
  is_nearest(mw, rise * pow10(places) * 10_000 * 60, 1000 * minutes * share * @energy_per_kwh())
}

pub spec fn Scale.is_discharging_mw(
  self,
  mw: Power,
  places: Places,
  fall: Int,
  span: Span,
) -> Bool {
  share = 10_000 - @battery.discharge_loss_percent.units
  minutes = @minutes * span
  is_nearest(mw, fall * pow10(places) * share * 60, 1000 * minutes * 10_000 * @energy_per_kwh())
}

pub spec fn is_within_top_power(mw: Power, places: Places, top_mw: Amount) -> Bool {
  0 <= mw * 1000 <= top_mw.units * pow10(places)
}

pub spec fn Scale.is_money(self, money: Money, cash: Int) -> Bool {
  is_rounded(money.units, cash, @money_per_cent())
}

fn divide(amount: i128, unit: i128, rounding: Round) -> Int {
  require unit >= 1

  Int(amount.div_round(unit, rounding) else never)
}

pub fn Scale.mwh(self, energy: Int, rounding: Round = :half_even) -> Reading {
  claim if rounding is :half_even { @is_mwh(result, energy) }
  claim if rounding is :floor { @is_mwh_rounded_down(result, energy) }
  claim if rounding is :ceiling { @is_mwh_rounded_up(result, energy) }

  // Rounding never takes a charge outside the battery, or away from the final charge.
  claim if @limits().holds(energy) { 0 <= result.units <= @battery.capacity_mwh.units * 1000 }
  claim if energy == @limits().end { result.units == @battery.final_charge_mwh.units * 1000 }

  Reading.units(divide(i128(energy) * 1000, @energy_per_kwh(), rounding))
}

fn power_for(energy: Int, energy_per_kw: i128, places: Places) -> Power {
  require energy_per_kw >= 1
  claim is_nearest(result, energy * pow10(places), 1000 * energy_per_kw)
  claim every top_mw: Amount {
    if 0 <= energy <= top_mw.units * energy_per_kw { is_within_top_power(result, places, top_mw) }
  }

  per_kw = power.per_kw(places)
  rounded = i128(energy).mul_div(per_kw, energy_per_kw, :half_even)
    else panic("a power has only as many places as the plan needs")
  prove every top_mw: Amount {
    if 0 <= energy <= top_mw.units * energy_per_kw { 0 <= rounded <= top_mw.units * per_kw }
  } by {
    prove energy * per_kw <= top_mw.units * per_kw * energy_per_kw
  }

  rounded
}

// The power at the meter that stores this much energy, if it's held for so many intervals.
pub fn Scale.charging_mw(self, rise: Int, places: Places, span: Span = 1) -> Power {
  claim @is_charging_mw(result, places, rise, span)
  claim if 0 <= rise <= @limits().max_rise * span {
    is_within_top_power(result, places, @battery.max_charge_mw)
  }

  power_for(rise, @rise_per_kw() * span, places)
}

// The power at the meter that takes this much energy out, if it's held for so many intervals.
pub fn Scale.discharging_mw(self, fall: Int, places: Places, span: Span = 1) -> Power {
  claim @is_discharging_mw(result, places, fall, span)
  claim if 0 <= fall <= @limits().max_fall * span {
    is_within_top_power(result, places, @battery.max_discharge_mw)
  }

  power_for(fall, @fall_per_kw() * span, places)
}

pub fn Scale.money(self, cash: i128) -> Money {
  claim @is_money(result, cash)

  Money.units(divide(cash, @money_per_cent(), :half_even))
}

// Storing this much energy takes 1 / share of it at the meter.
pub spec fn Scale.is_bought_kwh(self, kwh: Kwh, stored: Int) -> Bool {
  share = 10_000 - @battery.charge_loss_percent.units
  is_rounded(kwh, stored * 10_000, share * @energy_per_kwh())
}

// Taking this much energy out yields share of it at the meter.
pub spec fn Scale.is_sold_kwh(self, kwh: Kwh, drawn: Int) -> Bool {
  share = 10_000 - @battery.discharge_loss_percent.units
  is_rounded(kwh, drawn * share, 10_000 * @energy_per_kwh())
}

pub spec fn Scale.is_cycles(self, cycles: Cycles, drawn: Int) -> Bool {
  capacity = @battery.capacity_mwh.units * @energy_per_kwh()
  if capacity == 0 { cycles == 0 } else { is_rounded(cycles.units, drawn * 100, capacity) }
}

pub fn Scale.bought_kwh(self, stored: i128) -> Kwh {
  claim @is_bought_kwh(result, stored)

  stored.div_round(60 * @round_trip(), :half_even) else never
}

pub fn Scale.sold_kwh(self, drawn: i128) -> Kwh {
  claim @is_sold_kwh(result, drawn)

  drawn.div_round(60 * whole * whole, :half_even) else never
}

pub fn Scale.cycles(self, drawn: i128) -> Cycles {
  claim @is_cycles(result, drawn)

  capacity = @energy(@battery.capacity_mwh)
  if capacity == 0 { 0 } else { Cycles.units(divide(drawn * 100, capacity, :half_even)) }
}
