// Finds the most profitable plan, by dynamic programming. It works back from the final charge to
// get the curve of the profit that's still to be made after each interval, and then goes forward
// and takes the best move in each.
import ./curve { Line, Piece }
import ./model { Limits, Rates }
import ./step

// The curve of the profit that's still to be made once `done` intervals have passed.
data Outlook { done: Size, curve: List<Piece> }

// After the last interval, there's nothing more to earn, and only the final charge will do.
fn final_outlook(limits: Limits, rates: [Rates]) -> Outlook {
  nothing = Line { slope: 0, intercept: 0 }
  Outlook { done: rates.size, curve: [Piece { from: limits.end, to: limits.end, line: nothing }] }
}

fn work_back(limits: Limits, rates: [Rates], later: Outlook, done: Size) -> Outlook {
  require done <= later.done <= rates.size

  var pieces = copy later.curve
  for interval in reverse done..later.done {
    pieces = step.curve_before(pieces, limits, rates[interval])
  }

  Outlook { done, curve: pieces }
}

// Hands out each interval's outlook in order of time, though they're worked out in the opposite
// order. Keeping them all could take gigabytes. So this keeps one in every `stride`, and works out
// those in between again as their turn comes, which takes twice as long.
type Outlooks { stride: Size, saved: List<Outlook> }

fn Outlooks.new(limits: Limits, rates: [Rates]) -> Outlooks {
  Outlooks { stride: rates.size.isqrt(), saved: [final_outlook(limits, rates)] }
}

fn Outlooks.take_after(edit self, limits: Limits, rates: [Rates], done: Size) -> Outlook {
  loop {
    nearest = @saved.pop() else panic("the final outlook is kept until the last interval")
    if nearest.done == done { return nearest }
    steps = if nearest.done - done > @stride { @stride } else { 1 }
    earlier = work_back(limits, rates, nearest, nearest.done - steps)
    @saved.push(nearest)
    @saved.push(earlier)
  }
}

// Returns a move for each interval, or none if no plan reaches the final charge.
pub fn best_moves(limits: Limits, rates: [Rates]) -> List<Int>? {
  var outlooks = Outlooks.new(limits, rates), moves = List<Int>(), charge = limits.start
  for interval in 0..rates.size {
    later = outlooks.take_after(limits, rates, interval + 1)
    choice = try step.best_choice(later.curve, limits, rates[interval], charge)
    moves.push(choice.move)
    charge += choice.move
  }

  if charge == limits.end { moves } else { none }
}
