// Makes the plan that the owner reads, in her units.
import ./battery { Battery }
import ./blocks { Joining, is_same_action }
import ./follow
import ./follow_spec { can_be_followed }
import ./forecast { Interval }
import ./model {
  Rates, add_up, has_no_plan, is_best_plan, is_closest_end, is_plan, profit, wins_every_tie,
}
import ./power { Places, Power }
import ./reach
import ./search
import ./units { Cycles, Kwh, Minutes, Money, Reading, Scale, Span }

// What to do for the whole of one row, with the power at the meter in MW.
pub type Action = idle | charge(Power) | discharge(Power)

// One row of a plan. The charge is what the battery holds at the end of its last interval. The cash
// is at the forecast price alone, and the fees and the wear are above zero when the owner pays.
pub data Row {
  span: Span = 1,
  action: Action,
  charge_mwh: Reading,
  cash: Money,
  fees: Money = 0,
  wear: Money = 0,
}

pub data Totals {
  bought_kwh: Kwh,
  sold_kwh: Kwh,
  full_cycles: Cycles,
  cash: Money,
  fees: Money,
  wear: Money,
}

// Whether each interval has a row of its own, or neighbours share one.
pub type Layout = by_interval | in_blocks(Joining)

// The profit and each total are rounded once, so they may differ from a sum of rounded numbers.
// There are totals if any cost was given, even as zero.
pub data Plan {
  layout: Layout = :by_interval,
  minutes: Minutes,  // The length of one interval.
  rows: List<Row>,
  totals: Totals? = none,
  profit: Money,
  power_places: Places,
}

pub fn Plan.in_blocks(self) -> Bool {
  claim result == (@layout is not :by_interval)

  @layout is :in_blocks(_)
}

// How many intervals these rows take. Each row begins where the ones above it end.
pub spec fn covered(rows: [Row]) -> Int { rows.sum(row => row.span) }

pub spec fn Plan.intervals_of(self, at: Int, intervals: [Interval]) -> [Interval] {
  require 0 <= at < @rows.size, covered(@rows) == intervals.size

  intervals[covered(@rows[..at])..covered(@rows[..at + 1])]
}

pub type Error = unreachable(closest_mwh: Reading) | too_much_money

fn action(scale: Scale, move: Int, span: Span, places: Places) -> Action {
  if move > 0 {
    :charge(scale.charging_mw(move, places, span))
  } else if move < 0 {
    :discharge(scale.discharging_mw(-move, places, span))
  } else {
    :idle
  }
}

// This is the closest that the battery can get, to within a Wh, and the battery can really get that
// far. It's short of the final charge, however near the miss.
spec fn is_closest_mwh(mwh: Reading, scale: Scale, intervals: Int) -> Bool {
  battery = scale.battery
  (start, end) = (battery.start_charge_mwh.units * 1000, battery.final_charge_mwh.units * 1000)
  any charge: Int {
    is_closest_end(charge, scale.limits(), intervals)
      and if end > start {
        scale.is_mwh_rounded_down(mwh, charge) and start <= mwh.units < end
      } else {
        scale.is_mwh_rounded_up(mwh, charge) and end < mwh.units <= start
      }
  }
}

// This rounds toward the start, so that a near miss never prints as the final charge itself.
fn closest_mwh(scale: Scale, intervals: [Interval]) -> Reading {
  proved require has_no_plan(scale.limits(), intervals.size)
  claim is_closest_mwh(result, scale, intervals.size)

  limits = scale.limits()
  closest = reach.closest_charge(limits, intervals.size)
  scale.mwh(closest, if limits.end > limits.start { :floor } else { :ceiling })
}

// The row's numbers, as they're printed, are within the ones in the battery's description.
spec fn Row.is_safe_for(self, battery: Battery, places: Places) -> Bool {
  is_power_safe = match @action {
    :idle => true
    :charge(mw) => units.is_within_top_power(mw, places, battery.max_charge_mw)
    :discharge(mw) => units.is_within_top_power(mw, places, battery.max_discharge_mw)
  }

  is_power_safe and 0 <= @charge_mwh.units <= battery.capacity_mwh.units * 1000
}

spec fn Plan.is_safe_for(self, battery: Battery) -> Bool {
  (every row in @rows { row.is_safe_for(battery, @power_places) })
    and (if @rows.last() is some(last) {
      last.charge_mwh.units == battery.final_charge_mwh.units * 1000
    })
}

// What the moves from `first` up to `end` add to the profit at these rates.
spec fn left_by(first: Int, end: Int, moves: [Int], scale: Scale, rates: [Rates]) -> Int {
  require 0 <= first <= end <= moves.size == rates.size

  profit(moves[..end], scale.limits(), rates) - profit(moves[..first], scale.limits(), rates)
}

// The row is the moves from `first` on, which all have its action. Its power is their average and
// its money is their sum, and each number is rounded once, to its last place.
spec fn Row.shows(
  self,
  first: Int,
  moves: [Int],
  scale: Scale,
  intervals: [Interval],
  places: Places,
) -> Bool {
  opaque
  end = first + @span
  if not (0 <= first and end <= moves.size == intervals.size) { return false }

  charge = scale.limits().charge_after(moves[..end])
  rise = charge - scale.limits().charge_after(moves[..first])
  is_action_right = match @action {
    :idle => rise == 0
    :charge(mw) => rise > 0 and scale.is_charging_mw(mw, places, rise, @span)
    :discharge(mw) => rise < 0 and scale.is_discharging_mw(mw, places, -rise, @span)
  }

  cash = left_by(first, end, moves, scale, intervals.map(each => scale.cash_rates(each)))
  fees = -left_by(first, end, moves, scale, intervals.map(each => scale.fee_rates(each)))
  wear = -left_by(first, end, moves, scale, intervals.map(_ => scale.wear_rates()))
  is_action_right
    and (every at in first..end { is_same_action(moves[at], rise) })
    and scale.is_mwh(@charge_mwh, charge)
    and scale.is_money(@cash, cash)
    and scale.is_money(@fees, fees)
    and scale.is_money(@wear, wear)
}

// Each total is the exact one for these moves, rounded once.
spec fn Totals.shows(self, moves: [Int], scale: Scale, intervals: [Interval]) -> Bool {
  limits = scale.limits()
  drawn = moves.sum(move => max(-move, 0))
  moves.size == intervals.size
    and scale.is_bought_kwh(@bought_kwh, moves.sum(move => max(move, 0)))
    and scale.is_sold_kwh(@sold_kwh, drawn)
    and scale.is_cycles(@full_cycles, drawn)
    and scale.is_money(@cash, profit(moves, limits, intervals.map(each => scale.cash_rates(each))))
    and scale.is_money(@fees, -profit(moves, limits, intervals.map(each => scale.fee_rates(each))))
    and scale.is_money(@wear, -profit(moves, limits, intervals.map(_ => scale.wear_rates())))
}

// No cost or fee was given, not even one of zero.
spec fn has_no_costs(battery: Battery, intervals: [Interval]) -> Bool {
  battery.wear_cost_per_mwh is none
    and battery.high_charge_mwh is none
    and battery.high_charge_cost_per_mwh_hour is none
    and battery.buy_fee_per_mwh is none
    and battery.sell_fee_per_mwh is none
    and every interval in intervals { interval.buy_fee is none and interval.sell_fee is none }
}

spec fn Plan.shows(self, moves: [Int], scale: Scale, intervals: [Interval]) -> Bool {
  covered(@rows) == moves.size == intervals.size
    and scale.is_money(
      @profit,
      profit(moves, scale.limits(), intervals.map(interval => scale.rates(interval))),
    )
    and (@totals is none) == has_no_costs(scale.battery, intervals)
    and (if @totals is some(totals) { totals.shows(moves, scale, intervals) })
    and every at in 0..@rows.size {
      @rows[at].shows(covered(@rows[..at]), moves, scale, intervals, @power_places)
    }
}

// The move here differs from the one before it, if there are both.
spec fn is_change_of_move(at: Int, moves: [Int]) -> Bool {
  if 0 < at < moves.size { moves[at] != moves[at - 1] }
}

// In blocks, neighbours with the same move are never parted. Otherwise each interval has a row.
spec fn Plan.is_laid_out(self, moves: [Int]) -> Bool {
  if @in_blocks() {
    every at in 0..@rows.size { is_change_of_move(covered(@rows[..at + 1]), moves) }
  } else {
    @rows.size == moves.size and every row in @rows { row.span == 1 }
  }
}

// `before` is the charge at the start of the row.
fn row_for(
  first: Int,
  span: Span,
  before: Int,
  moves: [Int],
  scale: Scale,
  intervals: [Interval],
  places: Places,
) -> Row {
  proved require 0 <= first and first + span <= moves.size == intervals.size
  proved require before == scale.limits().charge_after(moves[..first])
  proved require every at in first..first + span { is_same_action(moves[at], moves[first]) }
  claim result.span == span and result.shows(first, moves, scale, intervals, places)
  claim result.charge_mwh == scale.mwh(scale.limits().charge_after(moves[..first + span]))
  claim if scale.limits().are_kept_by(moves) { result.is_safe_for(scale.battery, places) }

  // Wear never pays the owner, and resting never costs her a fee.
  claim result.wear >= 0
  claim if result.action is :idle { result.cash == 0 and result.fees == 0 }

  var charge = before, cash: i128 = 0, fees: i128 = 0, wear: i128 = 0
  for at in first..first + span {
    invariant charge == scale.limits().charge_after(moves[..at])
    invariant cash
      == left_by(first, at, moves, scale, intervals.map(each => scale.cash_rates(each)))
    invariant -fees
      == left_by(first, at, moves, scale, intervals.map(each => scale.fee_rates(each)))
    invariant -wear == left_by(first, at, moves, scale, intervals.map(_ => scale.wear_rates()))
    invariant wear >= 0 and if moves[first] == 0 { cash == 0 and fees == 0 }
    invariant if at > first { is_same_action(charge - before, moves[first]) }
    invariant if scale.limits().are_kept_by(moves) {
      -scale.limits().max_fall * (at - first)
        <= charge - before
        <= scale.limits().max_rise * (at - first)
    }

    move = moves[at]
    charge += move
    cash += scale.cash_rates(intervals[at]).gain(move, charge)
    fees -= scale.fee_rates(intervals[at]).gain(move, charge)
    wear -= scale.wear_rates().gain(move, charge)
  }

  Row {
    span,
    action: action(scale, charge - before, span, places),
    charge_mwh: scale.mwh(charge),
    cash: scale.money(cash),
    fees: scale.money(fees),
    wear: scale.money(wear),
  }
}

pub fn has_costs(battery: Battery, intervals: [Interval]) -> Bool {
  claim result == not has_no_costs(battery, intervals)

  battery.wear_cost_per_mwh is not none
    or battery.high_charge_mwh is not none
    or battery.buy_fee_per_mwh is not none
    or battery.sell_fee_per_mwh is not none
    or intervals.any(interval => interval.buy_fee is not none or interval.sell_fee is not none)
}

fn totals_for(moves: [Int], scale: Scale, intervals: [Interval]) -> Totals {
  require moves.size == intervals.size
  claim result.shows(moves, scale, intervals)

  var stored: i128 = 0, drawn: i128 = 0
  for at, move in moves {
    invariant stored == moves[..at].sum(done => max(done, 0))
    invariant drawn == moves[..at].sum(done => max(-done, 0))

    if move > 0 { stored += move } else { drawn -= move }
  }

  limits = scale.limits()
  Totals {
    bought_kwh: scale.bought_kwh(stored),
    sold_kwh: scale.sold_kwh(drawn),
    full_cycles: scale.cycles(drawn),
    cash: scale.money(add_up(moves, limits, intervals.map(each => scale.cash_rates(each)))),
    fees: scale.money(-add_up(moves, limits, intervals.map(each => scale.fee_rates(each)))),
    wear: scale.money(-add_up(moves, limits, intervals.map(_ => scale.wear_rates()))),
  }
}

fn describe(
  moves: [Int],
  scale: Scale,
  intervals: [Interval],
  layout: Layout,
  places: Places,
) -> Plan {
  proved require is_plan(moves, scale.limits(), intervals.size)
  claim result.shows(moves, scale, intervals) and result.is_safe_for(scale.battery)
  claim result.layout == layout and result.minutes == scale.minutes and result.is_laid_out(moves)

  var rows = List<Row>(), first = 0, charge = scale.limits().start
  while first < moves.size {
    invariant first == covered(rows) and charge == scale.limits().charge_after(moves[..first])
    invariant every at in 0..rows.size {
      rows[at].shows(covered(rows[..at]), moves, scale, intervals, places)
    }

    invariant if layout is :by_interval {
      rows.size == first and every row in rows { row.span == 1 }
    }

    invariant if layout is :in_blocks(_) {
      every at in 0..rows.size { is_change_of_move(covered(rows[..at + 1]), moves) }
    }

    invariant every row in rows { row.is_safe_for(scale.battery, places) }
    invariant if rows.last() is some(last) { last.charge_mwh == scale.mwh(charge) }

    span: Span = match layout {
      :by_interval => 1
      :in_blocks(joining) =>
        blocks.first_span(joining, moves[first..], intervals[first..], scale, charge)
    }

    prove if layout is :in_blocks(_) { is_change_of_move(first + span, moves) }
    rows.push(row_for(first, span, charge, moves, scale, intervals, places))
    charge += moves[first..first + span].sum()
    first += span
  }

  rates = intervals.map(interval => scale.rates(interval))
  Plan {
    layout,
    minutes: scale.minutes,
    rows,
    totals: if has_costs(scale.battery, intervals) {
      totals_for(moves, scale, intervals)
    } else {
      none
    },
    profit: scale.money(add_up(moves, scale.limits(), rates)),
    power_places: places,
  }
}

// Gives the powers to the fewest places at which the plan can be followed. A rounded power misses
// the exact charge by a little, and losses, long intervals and many rows all make that larger.
fn describe_closely(moves: [Int], scale: Scale, intervals: [Interval], layout: Layout) -> Plan {
  proved require is_plan(moves, scale.limits(), intervals.size)
  claim result.shows(moves, scale, intervals) and result.is_safe_for(scale.battery)
  claim result.layout == layout and result.minutes == scale.minutes and result.is_laid_out(moves)
  claim can_be_followed(result, scale.battery, intervals)

  for places in power.fewest_places..=power.most_places {
    plan = describe(moves, scale, intervals, layout, places)
    if follow.check(plan, scale.battery, intervals) { return plan }
  }

  // At worst, the charge needs 28 places and one more for each digit in the number of rows. The
  // limit on the stake means that the cash needs at most 35, the fees 39, and the wear 40. Rounding
  // a block's power misses by no more than rounding each of its intervals' could.
  panic("the most places are enough for any plan")
}

// Each run is one block, unless holding the average powers would miss a printed figure. That's
// tried at so many places that a miss comes from the averaging, and not from the rounding.
fn choose_joining(moves: [Int], scale: Scale, intervals: [Interval]) -> Joining {
  proved require is_plan(moves, scale.limits(), intervals.size)

  plan = describe(moves, scale, intervals, :in_blocks(:whole_runs), power.places_that_always_fit)
  if follow.check(plan, scale.battery, intervals) { :whole_runs } else { :same_money }
}

pub fn make(
  battery: Battery,
  minutes: Minutes,
  intervals: [Interval],
  in_blocks: Bool = false,
) -> Plan {
  spec given = Scale { battery, minutes }
  spec given_rates = intervals.map(interval => given.rates(interval))
  claim terminates
  claim if succeeds {
    covered(result.rows) == intervals.size and result.is_safe_for(battery)
  }

  claim if succeeds {
    result.minutes == minutes and result.in_blocks() == in_blocks
  }

  claim if succeeds { can_be_followed(result, battery, intervals) }
  claim if succeeds {
    any moves: List<Int> {
      is_best_plan(moves, given.limits(), given_rates)
        and wins_every_tie(moves, given.limits(), given_rates)
        and result.shows(moves, given, intervals)
        and result.is_laid_out(moves)
    }
  }

  claim if not given.can_count(intervals) {
    fails Error.too_much_money
  } else if has_no_plan(given.limits(), intervals.size) {
    fails Error.unreachable(_)
  } else {
    succeeds
  }

  claim if fails Error.unreachable(closest) { is_closest_mwh(closest, given, intervals.size) }

  // If the owner could just leave the battery alone at no cost, she's never told to lose money.
  spec is_free_to_rest = battery.start_charge_mwh <= (battery.high_charge_mwh else 0)
    or (battery.high_charge_cost_per_mwh_hour else 0) == 0
  claim if battery.start_charge_mwh == battery.final_charge_mwh and given.can_count(intervals) {
    succeeds and if is_free_to_rest { result.profit >= 0 }
  }

  scale = Scale { battery, minutes }
  if not scale.can_count(intervals) { fail Error.too_much_money }

  limits = scale.limits()
  rates = intervals.map(interval => scale.rates(interval))
  prove if is_free_to_rest {
    every each in rates { each.high_charge_cost(limits.start) == 0 }
  }

  proof model.resting_is_a_plan(limits, rates)
  moves =
    search.best_moves(limits, rates) else fail Error.unreachable(closest_mwh(scale, intervals))
  prove if limits.start == limits.end and is_free_to_rest { profit(moves, limits, rates) >= 0 }
  layout: Layout = if in_blocks {
    :in_blocks(choose_joining(moves, scale, intervals))
  } else {
    :by_interval
  }

  plan = describe_closely(moves, scale, intervals, layout)

  // Rounding can't turn a profit into a loss. The prover is slow to see that unless it's told.
  prove scale.is_money(plan.profit, profit(moves, limits, rates))
  prove if profit(moves, limits, rates) >= 0 { plan.profit >= 0 }
  plan
}
