// Makes the plan that the owner reads, in her units.
import ./battery { Battery }
import ./follow { can_be_followed }
import ./forecast { Interval }
import ./model { Limits, Rates, has_no_plan, is_best_plan, is_closest_end, is_plan, wins_every_tie }
import ./power { Places, Power }
import ./reach
import ./search
import ./units { Minutes, Money, Reading, Scale }

// What to do for the whole of one interval, with the power at the meter in MW.
pub type Action = idle | charge(Power) | discharge(Power)

// The charge is what the battery holds at the end of the interval.
pub data Step { action: Action, charge_mwh: Reading, cash: Money }

// The profit is rounded once, so it may differ from the sum of the steps' rounded cash.
pub data Plan { steps: List<Step>, profit: Money, power_places: Places }

pub type Error = unreachable(closest_mwh: Reading) | too_much_money

fn action(scale: Scale, move: Int, places: Places) -> Action {
  if move > 0 {
    :charge(scale.charging_mw(move, places))
  } else if move < 0 {
    :discharge(scale.discharging_mw(-move, places))
  } else {
    :idle
  }
}

// This is the closest that the battery can get, to within a Wh, and the battery can really get that
// far. It's short of the final charge, however near the miss.
spec fn is_closest_mwh(mwh: Reading, scale: Scale, intervals: Int) -> Bool {
  battery = scale.battery
  (start, end) = (battery.start_charge_mwh.units * 1000, battery.final_charge_mwh.units * 1000)
  any charge: Int {
    is_closest_end(charge, scale.limits(), intervals)
      and if end > start {
        scale.is_mwh_rounded_down(mwh, charge) and start <= mwh.units < end
      } else {
        scale.is_mwh_rounded_up(mwh, charge) and end < mwh.units <= start
      }
  }
}

// This rounds toward the start, so that a near miss never prints as the final charge itself.
fn closest_mwh(scale: Scale, intervals: Size) -> Reading {
  proved require intervals <= 1 << 48, has_no_plan(scale.limits(), intervals)
  claim is_closest_mwh(result, scale, intervals)

  limits = scale.limits()
  closest = reach.closest_charge(limits, intervals)
  scale.mwh(closest, if limits.end > limits.start { :floor } else { :ceiling })
}

// The step's numbers, as they're printed, are within the ones in the battery's description.
spec fn Step.is_safe_for(self, battery: Battery, places: Places) -> Bool {
  is_power_safe = match @action {
    :idle => true
    :charge(mw) => units.is_within(mw, places, battery.max_charge_mw)
    :discharge(mw) => units.is_within(mw, places, battery.max_discharge_mw)
  }

  is_power_safe and 0 <= @charge_mwh.units <= battery.capacity_mwh.units * 1000
}

spec fn Plan.is_safe_for(self, battery: Battery) -> Bool {
  (every step in @steps { step.is_safe_for(battery, @power_places) })
    and (if @steps.last() is some(last) {
      last.charge_mwh.units == battery.final_charge_mwh.units * 1000
    })
}

// The step is this move, which ends at this charge, with each number rounded to its last place.
spec fn Step.shows(
  self,
  scale: Scale,
  rates: Rates,
  move: Int,
  charge: Int,
  places: Places,
) -> Bool {
  is_action_right = match @action {
    :idle => move == 0
    :charge(mw) => move > 0 and scale.is_charging_mw(mw, places, move)
    :discharge(mw) => move < 0 and scale.is_discharging_mw(mw, places, -move)
  }

  is_action_right
    and scale.is_mwh(@charge_mwh, charge)
    and scale.is_money(@cash, rates.leaves(move, charge))
}

spec fn Plan.shows(self, moves: [Int], scale: Scale, rates: [Rates]) -> Bool {
  @steps.size == moves.size == rates.size
    and scale.is_money(@profit, model.profit(moves, scale.limits(), rates))
    and every at in 0..moves.size {
      charge = scale.limits().charge_after(moves[..at + 1])
      @steps[at].shows(scale, rates[at], moves[at], charge, @power_places)
    }
}

fn step_for(scale: Scale, rates: Rates, move: Int, charge: Int, places: Places) -> Step {
  claim result.shows(scale, rates, move, charge, places)
  claim if scale.limits().allows(move) and scale.limits().holds(charge) {
    result.is_safe_for(scale.battery, places)
  }

  Step {
    action: action(scale, move, places),
    charge_mwh: scale.mwh(charge),
    cash: scale.money(rates.gain(move, charge)),
  }
}

fn describe(moves: [Int], scale: Scale, rates: [Rates], places: Places) -> Plan {
  proved require is_plan(moves, scale.limits(), rates.size)
  claim result.shows(moves, scale, rates) and result.is_safe_for(scale.battery)

  var steps = List<Step>(), charge = scale.limits().start, profit: i128 = 0
  for interval, move in moves {
    invariant steps.size == interval and charge == scale.limits().charge_after(moves[..interval])
    invariant profit == model.profit(moves[..interval], scale.limits(), rates)
    invariant every step in steps { step.is_safe_for(scale.battery, places) }
    invariant if steps.last() is some(last) { last.charge_mwh == scale.mwh(charge) }

    charge += move
    profit += rates[interval].gain(move, charge)
    steps.push(step_for(scale, rates[interval], move, charge, places))
  }

  Plan { steps, profit: scale.money(profit), power_places: places }
}

// Gives the powers to the fewest places at which the plan can be followed. A rounded power misses
// the exact charge by a little, and losses, long intervals and many rows all make that larger.
fn describe_closely(moves: [Int], scale: Scale, rates: [Rates], intervals: [Interval]) -> Plan {
  proved require is_plan(moves, scale.limits(), rates.size)
  claim result.shows(moves, scale, rates) and result.is_safe_for(scale.battery)
  claim can_be_followed(result, scale.battery, scale.minutes, intervals)

  for places in power.fewest_places..=power.most_places {
    plan = describe(moves, scale, rates, places)
    if follow.check(plan, scale.battery, scale.minutes, intervals) { return plan }
  }

  // At worst, the charge needs 28 places and one more for each digit in the number of rows. The
  // limit on the stake means that the cash needs at most 35.
  panic("the most places are enough for any plan")
}

pub fn make(battery: Battery, minutes: Minutes, intervals: [Interval]) -> Plan {
  spec given = Scale { battery, minutes }
  spec given_rates = intervals.map(interval => given.rates(interval.price))
  claim terminates
  claim if succeeds {
    result.steps.size == intervals.size and result.is_safe_for(battery)
  }

  claim if succeeds { can_be_followed(result, battery, minutes, intervals) }
  claim if succeeds {
    any moves: List<Int> {
      is_best_plan(moves, given.limits(), given_rates)
        and wins_every_tie(moves, given.limits(), given_rates)
        and result.shows(moves, given, given_rates)
    }
  }

  claim if not given.can_count(intervals) {
    fails Error.too_much_money
  } else if has_no_plan(given.limits(), intervals.size) {
    fails Error.unreachable(_)
  } else {
    succeeds
  }

  claim if fails Error.unreachable(closest) { is_closest_mwh(closest, given, intervals.size) }

  // If the owner could just leave the battery alone, she's never told to lose money.
  claim if battery.start_charge_mwh == battery.final_charge_mwh and given.can_count(intervals) {
    succeeds and result.profit >= 0
  }

  scale = Scale { battery, minutes }
  if not scale.can_count(intervals) { fail Error.too_much_money }

  limits = scale.limits()
  rates = intervals.map(interval => scale.rates(interval.price))
  proof model.resting_is_a_plan(limits, rates)
  moves =
    search.best_moves(limits, rates) else fail Error.unreachable(closest_mwh(scale, intervals.size))
  describe_closely(moves, scale, rates, intervals)
}
