// Limits the money that a forecast puts at stake, so that the search can count it exactly.
part of units

// The most money that a forecast may put at stake. That's at most 1.8e37 of the search's units, and
// no number in the search is over four times the stake, so all of them fit in an i128.
pub const max_stake = 1_000_000_000_000

// The most money that changes hands for a unit of energy, in either direction. A credit doesn't
// cancel a price here, since each of them is also counted by itself.
fn Scale.gross_rate(self, interval: Interval) -> i128 {
  claim 0 <= result <= @gross_price(interval) * 3 * 10_000 * 10_000

  (cash, fees, wear) = (@cash_rates(interval), @fee_rates(interval), @wear_rates())
  max(cash.buy.abs() + fees.buy.abs(), cash.sell.abs() + fees.sell.abs() + wear.sell.abs())
}

// The interval's price, fees and wear for a MWh, added up with no regard to sign.
spec fn Scale.gross_price(self, interval: Interval) -> Int {
  size_of(interval.price.units)
    + size_of(@buy_fee(interval))
    + size_of(@sell_fee(interval))
    + (@battery.wear_cost_per_mwh else 0).units
}

// No interval's gross price, with the cost of a high charge for that long, is above the highest.
spec fn Scale.are_priced_up_to(self, intervals: [Interval], highest: Price) -> Bool {
  highest >= 0 and every interval in intervals {
    @gross_price(interval) * 60 + @high_charge_price() <= highest.units * 60
  }
}

// The cost of filling the battery at this price, so many times.
spec fn Scale.cost_of_fills(self, price: Price, fills: Int) -> Int {
  price.units * 3 * 10_000 * 10_000 * @limits().capacity * fills
}

// The cost of the largest move in every interval, and of a full battery in the dearest one, with no
// regard to sign. A high charge's cost counts on the whole capacity, since the search's lines run
// back to empty. It's none if that overflows.
fn Scale.stake(self, intervals: [Interval]) -> i128? {
  claim every highest: Price {
    most = @cost_of_fills(highest, intervals.size + 1)
    if @are_priced_up_to(intervals, highest) and most <= i128.max_value() {
      result is some(stake) and stake <= most
    }
  }

  limits = @limits()
  rates = intervals.map(interval => @gross_rate(interval))
  high_charge_rate = @wear_rates().high_charge_rate
  top_rate = rates.max() else 0
  largest_move = max(limits.max_rise, limits.max_fall)
  prove every highest: Price {
    if @are_priced_up_to(intervals, highest) {
      0
        <= top_rate * limits.capacity
        <= @cost_of_fills(highest, 1)
        <= @cost_of_fills(highest, intervals.size + 1)
    }
  } by {
    prove 0 <= top_rate <= highest.units * 3 * 10_000 * 10_000
  }

  var total = try top_rate.checked_mul(limits.capacity)
  for at, rate in rates {
    invariant total >= 0 and every highest: Price {
      if @are_priced_up_to(intervals, highest) { total <= @cost_of_fills(highest, at + 1) }
    }

    prove every highest: Price {
      if @are_priced_up_to(intervals, highest) {
        0 <= rate * largest_move
          and 0 <= high_charge_rate * limits.capacity
          and total + rate * largest_move + high_charge_rate * limits.capacity
            <= @cost_of_fills(highest, at + 2)
            <= @cost_of_fills(highest, intervals.size + 1)
      }
    } by {
      prove rate >= 0
        and high_charge_rate >= 0
        and rate + high_charge_rate <= highest.units * 3 * 10_000 * 10_000
      prove rate * largest_move + high_charge_rate * limits.capacity <= @cost_of_fills(highest, 1)
    }

    total = try total.checked_add(try rate.checked_mul(largest_move))
    total = try total.checked_add(try high_charge_rate.checked_mul(limits.capacity))
  }

  total
}

// Returns whether the search can do its arithmetic on these prices and costs.
pub fn Scale.can_count(self, intervals: [Interval]) -> Bool {
  // They're accepted if filling the battery at the highest gross price, once for each interval and
  // once more, would cost no more than the limit.
  claim every highest: Price {
    if @are_priced_up_to(intervals, highest)
        and highest.units * @battery.capacity_mwh.units * (intervals.size + 1)
          <= max_stake * 1000 * (10_000 - @battery.charge_loss_percent.units) {
      result
    }
  }

  @stake(intervals) is some(stake) and stake <= @money_per_cent() * 100 * max_stake
}
