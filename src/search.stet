// Finds the most profitable plan, by dynamic programming. It works back from the final charge to
// get the curve of the profit that's still to be made after each interval, and then goes forward
// and takes the best move in each.
import ./curve { Line, Piece, Point, is_under }
import ./lookahead
import ./model {
  Limits, Rates, has_no_plan, is_best_plan, is_plan, profit, wins_every_tie, wins_tie,
}
import ./reach

// Once `done` intervals have passed, a battery with this point's charge can still make its profit.
spec fn can_make(point: Point, limits: Limits, rates: [Rates], done: Int) -> Bool {
  require 0 <= done <= rates.size
  decreases rates.size - done

  if done == rates.size { return point.charge == limits.end and point.profit <= 0 }
  limits.holds(point.charge) and any move in -limits.max_fall..=limits.max_rise {
    can_make(
      lookahead.plus_high_charge_cost(lookahead.after(point, rates[done], move), rates[done]),
      limits,
      rates,
      done + 1,
    )
  }
}

spec fn is_exact(pieces: [Piece], limits: Limits, rates: [Rates], done: Int) -> Bool {
  0 <= done <= rates.size and every point: Point {
    is_under(point, pieces) == can_make(point, limits, rates, done)
  }
}

// What's left of a plan's profit can be made from the charge that the plan has reached.
proof fn rest_can_be_made(moves: [Int], limits: Limits, rates: [Rates], done: Int) {
  require is_plan(moves, limits, rates.size), 0 <= done <= rates.size
  decreases rates.size - done
  claim can_make(rest_of(moves, limits, rates, done), limits, rates, done)

  if done < rates.size { rest_can_be_made(moves, limits, rates, done + 1) }
}

spec fn rest_of(moves: [Int], limits: Limits, rates: [Rates], done: Int) -> Point {
  require 0 <= done <= moves.size <= rates.size

  Point {
    charge: limits.charge_after(moves[..done]),
    profit: profit(moves, limits, rates) - profit(moves[..done], limits, rates),
  }
}

// The curve of the profit that's still to be made once `done` intervals have passed.
data Outlook { done: Size, curve: List<Piece> }

// After the last interval, there's nothing more to earn, and only the final charge will do.
fn final_outlook(limits: Limits, rates: [Rates]) -> Outlook {
  claim is_exact(result.curve, limits, rates, result.done)

  nothing = Line { slope: 0, intercept: 0 }
  Outlook { done: rates.size, curve: [Piece { from: limits.end, to: limits.end, line: nothing }] }
}

fn work_back(limits: Limits, rates: [Rates], later: Outlook, done: Size) -> Outlook {
  require done <= later.done <= rates.size
  proved require is_exact(later.curve, limits, rates, later.done)
  claim result.done == done and is_exact(result.curve, limits, rates, done)

  var pieces = copy later.curve
  for interval in reverse done..later.done {
    pieces = lookahead.curve_before(
      lookahead.less_high_charge_cost(pieces, rates[interval]),
      limits,
      rates[interval],
    )
  }

  Outlook { done, curve: pieces }
}

// Hands out each interval's outlook in order of time, though they're worked out in the opposite
// order. Keeping them all could take gigabytes. So this keeps one in every `stride`, and works out
// those in between again as their turn comes, which takes twice as long.
type Outlooks { stride: Size, saved: List<Outlook> } where stride >= 1

spec fn Outlooks.are_exact(self, limits: Limits, rates: [Rates]) -> Bool {
  every outlook in @saved { is_exact(outlook.curve, limits, rates, outlook.done) }
}

fn Outlooks.new(limits: Limits, rates: [Rates]) -> Outlooks {
  Outlooks { stride: max(rates.size.isqrt(), 1), saved: [final_outlook(limits, rates)] }
}

fn Outlooks.take_after(edit self, limits: Limits, rates: [Rates], done: Size) -> Outlook {
  proved require @are_exact(limits, rates)
  claim @are_exact(limits, rates) and is_exact(result.curve, limits, rates, done)

  loop {
    decreases if @saved.last() is some(outlook) { outlook.done } else { 0 }

    nearest = @saved.pop() else panic("the final outlook is kept until the last interval")
    if nearest.done == done { return nearest }
    steps = if nearest.done - done > @stride { @stride } else { 1 }
    earlier = work_back(limits, rates, nearest, nearest.done - steps)
    @saved.push(nearest)
    @saved.push(earlier)
  }
}

// Returns a move for each interval, or none if no plan reaches the final charge.
pub fn best_moves(limits: Limits, rates: [Rates]) -> List<Int>? {
  claim if result is some(moves) { is_best_plan(moves, limits, rates) }
  claim if result is some(moves) { wins_every_tie(moves, limits, rates) }
  claim if result is none { has_no_plan(limits, rates.size) }

  // The curves are the slow part, and none is worked out just to find that there's no plan.
  claim if result is none { lookahead.curve_before never called }

  if reach.closest_charge(limits, rates.size) != limits.end { return none }
  spec direct = limits.full_power_moves(rates.size)
  prove is_plan(direct, limits, rates.size)

  prove every rival: List<Int> {
    if is_plan(rival, limits, rates.size) {
      can_make(
        Point { charge: limits.start, profit: profit(rival, limits, rates) },
        limits,
        rates,
        0,
      )
    }
  } by {
    rest_can_be_made(rival, limits, rates, 0)
  }

  var outlooks = Outlooks.new(limits, rates), moves = List<Int>(), charge = limits.start
  for interval in 0..rates.size {
    invariant moves.size == interval
      and limits.are_kept_by(moves)
      and charge == limits.charge_after(moves)

    // The moves so far have given nothing away: any plan's profit is still within reach.
    invariant every rival: List<Int> {
      if is_plan(rival, limits, rates.size) {
        can_make(
          Point { charge, profit: profit(rival, limits, rates) - profit(moves, limits, rates) },
          limits,
          rates,
          interval,
        )
      }
    }

    // A plan that has left these moves either lost a tie there, or earns less than can still be
    // made.
    invariant every rival: List<Int> {
      if is_plan(rival, limits, rates.size) {
        every at in 0..interval {
          if rival[..at] == moves[..at] and not wins_tie(moves[at], rival[at]) {
            can_make(
              Point {
                charge,
                profit: profit(rival, limits, rates) + 1 - profit(moves, limits, rates),
              },
              limits,
              rates,
              interval,
            )
          }
        }
      }
    }

    spec left = Point {
      charge,
      profit: profit(direct, limits, rates) - profit(moves, limits, rates),
    }

    prove can_make(left, limits, rates, interval)
    outlook = outlooks.take_after(limits, rates, interval + 1)
    later = lookahead.less_high_charge_cost(take outlook.curve, rates[interval])
    found = lookahead.best_choice(later, limits, rates[interval], charge)

    // This step rules the panic out, which the claims alone wouldn't.
    prove found is not none
    choice = found else panic("the final charge is within reach")

    // A plan that has come this same way offers its own next move, and the choice beats it.
    prove every rival: List<Int> {
      if is_plan(rival, limits, rates.size) and rival[..interval] == moves {
        lookahead.beats(
          choice,
          rival[interval],
          profit(rival, limits, rates) - profit(moves, limits, rates),
        )
      }
    } by {
      rest_can_be_made(rival, limits, rates, interval + 1)
      prove lookahead.plus_high_charge_cost(
        lookahead.after(
          Point { charge, profit: profit(rival, limits, rates) - profit(moves, limits, rates) },
          rates[interval],
          rival[interval],
        ),
        rates[interval],
      ) == rest_of(rival, limits, rates, interval + 1)
    }

    moves.push(choice.move)
    charge += choice.move
  }

  moves
}
