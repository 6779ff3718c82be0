// Finds the most profitable plan, by dynamic programming. It works back from the final charge to
// get the curve of the profit that's still to be made after each interval, and then goes forward
// and takes the best move in each.
import ./curve { Line, Piece }
import ./model { Limits, Rates }
import ./step

// After the last interval, there's nothing more to earn, and only the final charge will do.
fn final_curve(limits: Limits) -> List<Piece> {
  [Piece { from: limits.end, to: limits.end, line: Line { slope: 0, intercept: 0 } }]
}

// Returns a move for each interval, or none if no plan reaches the final charge.
pub fn best_moves(limits: Limits, rates: [Rates]) -> List<Int>? {
  var curves: List<List<Piece>> = [final_curve(limits)]
  for interval in reverse 1..rates.size {
    curves.push(step.curve_before(curves[curves.size - 1], limits, rates[interval]))
  }

  var moves = List<Int>(), charge = limits.start
  for interval, each_rates in rates {
    choice = try step.best_choice(curves[rates.size - 1 - interval], limits, each_rates, charge)
    moves.push(choice.move)
    charge += choice.move
  }

  if charge == limits.end { moves } else { none }
}
