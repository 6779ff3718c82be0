// Makes the plan that the owner reads, in her units.
import ./battery { Battery }
import ./follow { can_be_followed }
import ./forecast { Interval }
import ./model {
  add_up, has_no_plan, is_best_plan, is_closest_end, is_plan, profit, wins_every_tie,
}
import ./power { Places, Power }
import ./reach
import ./search
import ./units { Cycles, Kwh, Minutes, Money, Reading, Scale, Span }

// What to do for the whole of one step, with the power at the meter in MW.
pub type Action = idle | charge(Power) | discharge(Power)

// One row of a plan. The charge is what the battery holds at the end of its last interval. The cash
// is at the forecast price alone, and the fees and the wear are above zero when the owner pays.
pub data Step {
  span: Span = 1,
  action: Action,
  charge_mwh: Reading,
  cash: Money,
  fees: Money = 0,
  wear: Money = 0,
}

pub data Totals {
  bought_kwh: Kwh,
  sold_kwh: Kwh,
  full_cycles: Cycles,
  cash: Money,
  fees: Money,
  wear: Money,
}

// The profit and each total are rounded once, so they may differ from a sum of rounded numbers.
// There are totals if any cost was given, even as zero.
pub data Plan { steps: List<Step>, totals: Totals? = none, profit: Money, power_places: Places }

// How many intervals these steps take. Each step begins where the ones above it end.
pub spec fn covered(steps: [Step]) -> Int { steps.sum(step => step.span) }

pub spec fn Plan.intervals_of(self, row: Int, intervals: [Interval]) -> [Interval] {
  require 0 <= row < @steps.size, covered(@steps) == intervals.size

  intervals[covered(@steps[..row])..covered(@steps[..row + 1])]
}

pub type Error = unreachable(closest_mwh: Reading) | too_much_money

fn action(scale: Scale, move: Int, places: Places) -> Action {
  if move > 0 {
    :charge(scale.charging_mw(move, places))
  } else if move < 0 {
    :discharge(scale.discharging_mw(-move, places))
  } else {
    :idle
  }
}

// This is the closest that the battery can get, to within a Wh, and the battery can really get that
// far. It's short of the final charge, however near the miss.
spec fn is_closest_mwh(mwh: Reading, scale: Scale, intervals: Int) -> Bool {
  battery = scale.battery
  (start, end) = (battery.start_charge_mwh.units * 1000, battery.final_charge_mwh.units * 1000)
  any charge: Int {
    is_closest_end(charge, scale.limits(), intervals)
      and if end > start {
        scale.is_mwh_rounded_down(mwh, charge) and start <= mwh.units < end
      } else {
        scale.is_mwh_rounded_up(mwh, charge) and end < mwh.units <= start
      }
  }
}

// This rounds toward the start, so that a near miss never prints as the final charge itself.
fn closest_mwh(scale: Scale, intervals: Size) -> Reading {
  proved require intervals <= 1 << 48, has_no_plan(scale.limits(), intervals)
  claim is_closest_mwh(result, scale, intervals)

  limits = scale.limits()
  closest = reach.closest_charge(limits, intervals)
  scale.mwh(closest, if limits.end > limits.start { :floor } else { :ceiling })
}

// The step's numbers, as they're printed, are within the ones in the battery's description.
spec fn Step.is_safe_for(self, battery: Battery, places: Places) -> Bool {
  is_power_safe = match @action {
    :idle => true
    :charge(mw) => units.is_within(mw, places, battery.max_charge_mw)
    :discharge(mw) => units.is_within(mw, places, battery.max_discharge_mw)
  }

  is_power_safe and 0 <= @charge_mwh.units <= battery.capacity_mwh.units * 1000
}

spec fn Plan.is_safe_for(self, battery: Battery) -> Bool {
  (every step in @steps { step.is_safe_for(battery, @power_places) })
    and (if @steps.last() is some(last) {
      last.charge_mwh.units == battery.final_charge_mwh.units * 1000
    })
}

// The step is this move, which ends at this charge, with each number rounded to its last place.
spec fn Step.shows(
  self,
  scale: Scale,
  interval: Interval,
  move: Int,
  charge: Int,
  places: Places,
) -> Bool {
  is_action_right = match @action {
    :idle => move == 0
    :charge(mw) => move > 0 and scale.is_charging_mw(mw, places, move)
    :discharge(mw) => move < 0 and scale.is_discharging_mw(mw, places, -move)
  }

  is_action_right
    and scale.is_mwh(@charge_mwh, charge)
    and scale.is_money(@cash, scale.cash_rates(interval).leaves(move, charge))
    and scale.is_money(@fees, -scale.fee_rates(interval).leaves(move, charge))
    and scale.is_money(@wear, -scale.wear_rates().leaves(move, charge))
}

// Each total is the exact one for these moves, rounded once.
spec fn Totals.shows(self, moves: [Int], scale: Scale, intervals: [Interval]) -> Bool {
  limits = scale.limits()
  drawn = moves.sum(move => max(-move, 0))
  moves.size == intervals.size
    and scale.is_bought_kwh(@bought_kwh, moves.sum(move => max(move, 0)))
    and scale.is_sold_kwh(@sold_kwh, drawn)
    and scale.is_cycles(@full_cycles, drawn)
    and scale.is_money(@cash, profit(moves, limits, intervals.map(each => scale.cash_rates(each))))
    and scale.is_money(@fees, -profit(moves, limits, intervals.map(each => scale.fee_rates(each))))
    and scale.is_money(@wear, -profit(moves, limits, intervals.map(_ => scale.wear_rates())))
}

// No cost or fee was given, not even one of zero.
spec fn has_no_costs(battery: Battery, intervals: [Interval]) -> Bool {
  battery.wear_cost_per_mwh is none
    and battery.high_charge_mwh is none
    and battery.high_charge_cost_per_mwh_hour is none
    and battery.buy_fee_per_mwh is none
    and battery.sell_fee_per_mwh is none
    and every interval in intervals { interval.buy_fee is none and interval.sell_fee is none }
}

spec fn Plan.shows(self, moves: [Int], scale: Scale, intervals: [Interval]) -> Bool {
  @steps.size == moves.size == intervals.size
    and scale.is_money(
      @profit,
      profit(moves, scale.limits(), intervals.map(interval => scale.rates(interval))),
    )
    and (@totals is none) == has_no_costs(scale.battery, intervals)
    and (if @totals is some(totals) { totals.shows(moves, scale, intervals) })
    and every at in 0..moves.size {
      charge = scale.limits().charge_after(moves[..at + 1])
      @steps[at].shows(scale, intervals[at], moves[at], charge, @power_places)
    }
}

fn step_for(scale: Scale, interval: Interval, move: Int, charge: Int, places: Places) -> Step {
  claim result.shows(scale, interval, move, charge, places)
  claim if scale.limits().allows(move) and scale.limits().holds(charge) {
    result.is_safe_for(scale.battery, places)
  }

  // Wear never pays the owner, and resting never costs her a fee.
  claim result.wear >= 0
  claim if move == 0 { result.cash == 0 and result.fees == 0 }

  Step {
    action: action(scale, move, places),
    charge_mwh: scale.mwh(charge),
    cash: scale.money(scale.cash_rates(interval).gain(move, charge)),
    fees: scale.money(-scale.fee_rates(interval).gain(move, charge)),
    wear: scale.money(-scale.wear_rates().gain(move, charge)),
  }
}

pub fn has_costs(battery: Battery, intervals: [Interval]) -> Bool {
  claim result == not has_no_costs(battery, intervals)

  battery.wear_cost_per_mwh is not none
    or battery.high_charge_mwh is not none
    or battery.buy_fee_per_mwh is not none
    or battery.sell_fee_per_mwh is not none
    or intervals.any(interval => interval.buy_fee is not none or interval.sell_fee is not none)
}

fn totals_for(moves: [Int], scale: Scale, intervals: [Interval]) -> Totals {
  require moves.size == intervals.size
  claim result.shows(moves, scale, intervals)

  var stored: i128 = 0, drawn: i128 = 0
  for at, move in moves {
    invariant stored == moves[..at].sum(done => max(done, 0))
    invariant drawn == moves[..at].sum(done => max(-done, 0))

    if move > 0 { stored += move } else { drawn -= move }
  }

  limits = scale.limits()
  Totals {
    bought_kwh: scale.bought_kwh(stored),
    sold_kwh: scale.sold_kwh(drawn),
    full_cycles: scale.cycles(drawn),
    cash: scale.money(add_up(moves, limits, intervals.map(each => scale.cash_rates(each)))),
    fees: scale.money(-add_up(moves, limits, intervals.map(each => scale.fee_rates(each)))),
    wear: scale.money(-add_up(moves, limits, intervals.map(_ => scale.wear_rates()))),
  }
}

fn describe(moves: [Int], scale: Scale, intervals: [Interval], places: Places) -> Plan {
  proved require is_plan(moves, scale.limits(), intervals.size)
  claim result.shows(moves, scale, intervals) and result.is_safe_for(scale.battery)

  var steps = List<Step>(), charge = scale.limits().start
  for at, move in moves {
    invariant steps.size == at and charge == scale.limits().charge_after(moves[..at])
    invariant every step in steps { step.is_safe_for(scale.battery, places) }
    invariant if steps.last() is some(last) { last.charge_mwh == scale.mwh(charge) }

    charge += move
    steps.push(step_for(scale, intervals[at], move, charge, places))
  }

  rates = intervals.map(interval => scale.rates(interval))
  Plan {
    steps,
    totals: if has_costs(scale.battery, intervals) {
      totals_for(moves, scale, intervals)
    } else {
      none
    },
    profit: scale.money(add_up(moves, scale.limits(), rates)),
    power_places: places,
  }
}

// Gives the powers to the fewest places at which the plan can be followed. A rounded power misses
// the exact charge by a little, and losses, long intervals and many rows all make that larger.
fn describe_closely(moves: [Int], scale: Scale, intervals: [Interval]) -> Plan {
  proved require is_plan(moves, scale.limits(), intervals.size)
  claim result.shows(moves, scale, intervals) and result.is_safe_for(scale.battery)
  claim can_be_followed(result, scale.battery, scale.minutes, intervals)

  for places in power.fewest_places..=power.most_places {
    plan = describe(moves, scale, intervals, places)
    if follow.check(plan, scale.battery, scale.minutes, intervals) { return plan }
  }

  // At worst, the charge needs 28 places and one more for each digit in the number of rows. The
  // limit on the stake means that the cash needs at most 35, the fees 39, and the wear 40.
  panic("the most places are enough for any plan")
}

pub fn make(battery: Battery, minutes: Minutes, intervals: [Interval]) -> Plan {
  spec given = Scale { battery, minutes }
  spec given_rates = intervals.map(interval => given.rates(interval))
  claim terminates
  claim if succeeds {
    result.steps.size == intervals.size and result.is_safe_for(battery)
  }

  claim if succeeds { can_be_followed(result, battery, minutes, intervals) }
  claim if succeeds {
    any moves: List<Int> {
      is_best_plan(moves, given.limits(), given_rates)
        and wins_every_tie(moves, given.limits(), given_rates)
        and result.shows(moves, given, intervals)
    }
  }

  claim if not given.can_count(intervals) {
    fails Error.too_much_money
  } else if has_no_plan(given.limits(), intervals.size) {
    fails Error.unreachable(_)
  } else {
    succeeds
  }

  claim if fails Error.unreachable(closest) { is_closest_mwh(closest, given, intervals.size) }

  // If the owner could just leave the battery alone at no cost, she's never told to lose money.
  spec is_free_to_rest = battery.start_charge_mwh <= (battery.high_charge_mwh else 0)
    or (battery.high_charge_cost_per_mwh_hour else 0) == 0
  claim if battery.start_charge_mwh == battery.final_charge_mwh and given.can_count(intervals) {
    succeeds and if is_free_to_rest { result.profit >= 0 }
  }

  scale = Scale { battery, minutes }
  if not scale.can_count(intervals) { fail Error.too_much_money }

  limits = scale.limits()
  rates = intervals.map(interval => scale.rates(interval))
  prove if is_free_to_rest {
    every each in rates { each.ageing(limits.start) == 0 }
  }

  proof model.resting_is_a_plan(limits, rates)
  moves =
    search.best_moves(limits, rates) else fail Error.unreachable(closest_mwh(scale, intervals.size))
  prove if limits.start == limits.end and is_free_to_rest { profit(moves, limits, rates) >= 0 }
  plan = describe_closely(moves, scale, intervals)

  // Rounding can't turn a profit into a loss. The prover is slow to see that unless it's told.
  prove scale.is_money(plan.profit, profit(moves, limits, rates))
  prove if profit(moves, limits, rates) >= 0 { plan.profit >= 0 }
  plan
}
