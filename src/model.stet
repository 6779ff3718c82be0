// The scheduling problem, in whole units of stored energy and of money.
//
// A plan is a list with one move for each interval. A move is the change in stored energy: above
// zero to charge, below zero to discharge. Since it's one number, no interval can do both.

// What the battery can do.
pub data Limits { capacity: Int, max_rise: Int, max_fall: Int, start: Int, end: Int }
  where 0 <= start <= capacity, 0 <= end <= capacity, max_rise >= 0, max_fall >= 0

pub spec fn Limits.holds(self, charge: Int) -> Bool { 0 <= charge <= @capacity }
pub spec fn Limits.allows(self, move: Int) -> Bool { -@max_fall <= move <= @max_rise }

// What a unit of stored energy costs to add in one interval, and what it earns when it's taken out.
// Both include the losses, and either may be the larger, or below zero. Each unit above
// `high_charge` at the end of the interval costs `high_charge_rate`, whatever the move was.
pub data Rates { buy: i128, sell: i128, high_charge_rate: i128 = 0, high_charge: Int = 0 }
  where high_charge >= 0

pub spec fn Rates.earns(self, move: Int) -> Int { @sell * max(-move, 0) - @buy * max(move, 0) }

pub spec fn Rates.high_charge_cost(self, charge: Int) -> Int {
  @high_charge_rate * max(charge - @high_charge, 0)
}

// What an interval leaves, given its move and the charge at its end.
pub spec fn Rates.leaves(self, move: Int, charge: Int) -> Int {
  @earns(move) - @high_charge_cost(charge)
}

pub fn Rates.gain(self, move: Int, charge: Int) -> i128 {
  claim result == @leaves(move, charge)

  traded = if move > 0 { -@buy * move } else { -@sell * move }
  if charge > @high_charge { traded - @high_charge_rate * (charge - @high_charge) } else { traded }
}

pub spec fn Limits.charge_after(self, moves: [Int]) -> Int { @start + moves.sum() }

// Every move is within the power limits, and leaves the battery between empty and full.
pub spec fn Limits.are_kept_by(self, moves: [Int]) -> Bool {
  every at in 0..moves.size {
    @allows(moves[at]) and @holds(@charge_after(moves[..at + 1]))
  }
}

pub spec fn ends_at(charge: Int, moves: [Int], limits: Limits, intervals: Int) -> Bool {
  moves.size == intervals and limits.are_kept_by(moves) and limits.charge_after(moves) == charge
}

pub spec fn is_plan(moves: [Int], limits: Limits, intervals: Int) -> Bool {
  ends_at(limits.end, moves, limits, intervals)
}

// What each interval leaves, added up.
pub spec fn profit(moves: [Int], limits: Limits, rates: [Rates]) -> Int {
  require moves.size <= rates.size

  last = moves.last() else return 0
  profit(moves[..moves.size - 1], limits, rates)
    + rates[moves.size - 1].leaves(last, limits.charge_after(moves))
}

pub fn add_up(moves: [Int], limits: Limits, rates: [Rates]) -> i128 {
  require moves.size == rates.size
  claim result == profit(moves, limits, rates)

  var total: i128 = 0, charge = limits.start
  for at, move in moves {
    invariant charge == limits.charge_after(moves[..at])

    charge += move
    total += rates[at].gain(move, charge)
  }

  total
}

pub spec fn is_best_plan(moves: [Int], limits: Limits, rates: [Rates]) -> Bool {
  is_plan(moves, limits, rates.size) and every rival: List<Int> {
    if is_plan(rival, limits, rates.size) {
      profit(rival, limits, rates) <= profit(moves, limits, rates)
    }
  }
}

// The rule for ties: the smaller move wins, and a discharge beats a charge of the same size.
pub spec fn wins_tie(move: Int, other: Int) -> Bool {
  max(move, -move) < max(other, -other) or (move == -other and move <= 0) or move == other
}

// Wherever a plan with the same profit first differs from these moves, it loses the tie.
pub spec fn wins_every_tie(moves: [Int], limits: Limits, rates: [Rates]) -> Bool {
  moves.size == rates.size and every rival: List<Int> {
    if is_plan(rival, limits, rates.size)
        and profit(rival, limits, rates) == profit(moves, limits, rates) {
      every at in 0..moves.size {
        if rival[..at] == moves[..at] { wins_tie(moves[at], rival[at]) }
      }
    }
  }
}

// The rule for ties leaves just one best plan, so its totals can't depend on how it's laid out.
pub proof fn one_plan_wins(moves: List<Int>, rival: List<Int>, limits: Limits, rates: [Rates]) {
  require is_best_plan(moves, limits, rates), wins_every_tie(moves, limits, rates)
  require is_best_plan(rival, limits, rates), wins_every_tie(rival, limits, rates)
  claim moves == rival

  // Each is a best plan, so they earn the same.
  prove profit(moves, limits, rates) == profit(rival, limits, rates)

  // Then each would have to beat the other where they first differ.
  prove every at in 0..moves.size {
    if moves[..at] == rival[..at] { moves[at] == rival[at] }
  }

  prefixes_agree(moves, rival, moves.size)
}

proof fn prefixes_agree(a: [Int], b: [Int], count: Int) {
  require 0 <= count <= a.size == b.size
  require every at in 0..a.size {
    if a[..at] == b[..at] { a[at] == b[at] }
  }

  claim a[..count] == b[..count]

  if count > 0 { prefixes_agree(a, b, count - 1) }
}

pub spec fn has_no_plan(limits: Limits, intervals: Int) -> Bool {
  every moves: List<Int> { not is_plan(moves, limits, intervals) }
}

// Heads for the final charge at full power, and rests once it's there.
pub spec fn Limits.full_power_moves(self, intervals: Int) -> [Int] {
  if intervals <= 0 { return [] }
  earlier = @full_power_moves(intervals - 1)
  earlier + [max(-@max_fall, min(@max_rise, @end - @charge_after(earlier)))]
}

// Full power takes the battery to this charge, and no moves within the limits end nearer to the
// final charge.
pub spec fn is_closest_end(charge: Int, limits: Limits, intervals: Int) -> Bool {
  ends_at(charge, limits.full_power_moves(intervals), limits, intervals)
    and every rival: List<Int> {
      if rival.size == intervals and limits.are_kept_by(rival) {
        distance(charge, limits.end) <= distance(limits.charge_after(rival), limits.end)
      }
    }
}

spec fn distance(a: Int, b: Int) -> Int { max(a - b, b - a) }

// A battery that starts at its final charge can rest throughout. Unless it pays to hold that
// charge, its best plan therefore loses nothing.
pub proof fn resting_is_a_plan(limits: Limits, rates: [Rates]) {
  spec resting = rates.map(_ => 0)
  claim if limits.start == limits.end {
    is_plan(resting, limits, rates.size)
      and if every interval in rates { interval.high_charge_cost(limits.start) == 0 } {
        profit(resting, limits, rates) == 0
      }
  }
}
