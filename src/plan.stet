// Makes the plan that the owner reads, in her units.
import ./battery { Battery }
import ./forecast { Price }
import ./model { Limits }
import ./search
import ./units { Minutes, Money, Reading, Scale }

// What to do for the whole of one interval, with the power at the meter in MW.
pub type Action = idle | charge(Reading) | discharge(Reading)

// The charge is what the battery holds at the end of the interval.
pub data Step { action: Action, charge_mwh: Reading, cash: Money }

// The profit is rounded once, so it may differ from the sum of the steps' rounded cash.
pub data Plan { steps: List<Step>, profit: Money }

pub type Error = unreachable(closest_mwh: Reading) | too_much_money

fn action(scale: Scale, move: Int) -> Action {
  if move > 0 {
    :charge(scale.charging_mw(move))
  } else if move < 0 {
    :discharge(scale.discharging_mw(-move))
  } else {
    :idle
  }
}

// Where the battery ends if it heads for the final charge at full power. This rounds toward the
// start, so that a near miss never prints as the final charge itself.
fn closest_mwh(scale: Scale, limits: Limits, intervals: Size) -> Reading {
  highest = limits.start + i128(limits.max_rise) * intervals
  lowest = limits.start - i128(limits.max_fall) * intervals
  closest = Int(i128(limits.end).clamp(lowest, highest))
  scale.mwh(closest, if limits.end > limits.start { :floor } else { :ceiling })
}

pub fn make(battery: Battery, minutes: Minutes, prices: [Price]) -> Plan {
  scale = Scale { battery, minutes }
  if not scale.can_count(prices) { fail Error.too_much_money }

  limits = scale.limits()
  rates = prices.map(price => scale.rates(price))
  moves = search.best_moves(limits, rates)
    else fail Error.unreachable(closest_mwh(scale, limits, prices.size))

  var steps = List<Step>(), charge = limits.start, profit: i128 = 0
  for interval, move in moves {
    cash = rates[interval].cash(move)
    charge += move
    profit += cash
    steps.push(Step {
      action: action(scale, move),
      charge_mwh: scale.mwh(charge),
      cash: scale.money(cash),
    })
  }

  Plan { steps, profit: scale.money(profit) }
}
