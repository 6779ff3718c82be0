// Looks one interval ahead. Given the curve of the profit that's still to be made after an
// interval, this finds the curve before it, and the move that makes that profit.
import ./curve { Line, Piece }
import ./model { Limits, Rates }

// One direction of trade: any move from `least` to `most`, at a cost of `rate` times the move.
data Trade { least: Int, most: Int, rate: i128 } where least <= most

fn charging(limits: Limits, rates: Rates) -> Trade {
  Trade { least: 0, most: limits.max_rise, rate: rates.buy }
}

fn discharging(limits: Limits, rates: Rates) -> Trade {
  Trade { least: -limits.max_fall, most: 0, rate: rates.sell }
}

// The profit of making the same move from every charge, and landing on `line`.
fn Trade.moving_by(self, move: Int, line: Line) -> Line {
  Line { slope: line.slope, intercept: line.at(move) - @rate * move }
}

// The profit of moving from every charge to the same one on `line`.
fn Trade.moving_to(self, charge: Int, line: Line) -> Line {
  Line { slope: @rate, intercept: line.at(charge) - @rate * charge }
}

// Adds a line for the charges from `from` to `to` that the battery can hold, if there are any.
fn append_within(edit pieces: List<Piece>, capacity: Int, from: Int, to: Int, line: Line) {
  low = max(from, 0)
  high = min(to, capacity)
  if low <= high {
    curve.append(edit pieces, Piece { from: low, to: high, line })
  }
}

// The most profit from each charge, if the trade has to land on this piece. Both are straight, so
// it's best to land as high as possible if stored energy is worth the rate, and otherwise as low.
fn Trade.before_piece(self, piece: Piece, capacity: Int) -> List<Piece> {
  Piece { from, to, line } = piece
  var pieces = List<Piece>()
  if line.slope >= @rate {
    append_within(edit pieces, capacity, from - @most, to - @most, @moving_by(@most, line))
    append_within(edit pieces, capacity, to - @most + 1, to - @least, @moving_to(to, line))
  } else {
    append_within(edit pieces, capacity, from - @most, from - @least - 1, @moving_to(from, line))
    append_within(edit pieces, capacity, from - @least, to - @least, @moving_by(@least, line))
  }

  pieces
}

// The most profit from each charge, if the trade may land on any of these pieces.
fn Trade.before_curve(self, later: [Piece], capacity: Int) -> List<Piece> {
  if later.is_empty() { return [] }
  if later.size == 1 { return @before_piece(later[0], capacity) }
  half = later.size / 2
  curve.higher_of(@before_curve(later[..half], capacity), @before_curve(later[half..], capacity))
}

// Returns the curve before an interval, given the one after it. It takes the better of charging and
// discharging and never a mix, which is what a negative price would otherwise reward.
pub fn curve_before(later: [Piece], limits: Limits, rates: Rates) -> List<Piece> {
  curve.higher_of(
    charging(limits, rates).before_curve(later, limits.capacity),
    discharging(limits, rates).before_curve(later, limits.capacity),
  )
}

// A move, and the profit of making it and then following the best plan to the end.
pub data Choice { move: Int, profit: i128 }

// Of two moves with the same profit, the smaller one wins, so the battery rests if it gains
// nothing.
fn better(a: Choice?, b: Choice?) -> Choice? {
  first = a else return b
  second = b else return a
  is_smaller = second.move.abs() < first.move.abs()
  if second.profit > first.profit or (second.profit == first.profit and is_smaller) { b } else { a }
}

fn Trade.choice(self, charge: Int, move: Int, line: Line) -> Choice {
  Choice { move, profit: line.at(charge + move) - @rate * move }
}

// The best move that lands on this piece, or none if it's out of reach.
fn Trade.best_onto(self, piece: Piece, charge: Int) -> Choice? {
  low = max(@least, piece.from - charge)
  high = min(@most, piece.to - charge)
  if low > high { return none }
  better(@choice(charge, low, piece.line), @choice(charge, high, piece.line))
}

// Returns the best move from this charge, or none if no move lands on the curve.
pub fn best_choice(later: [Piece], limits: Limits, rates: Rates, charge: Int) -> Choice? {
  var best: Choice? = none
  for piece in later {
    best = better(best, charging(limits, rates).best_onto(piece, charge))
    best = better(best, discharging(limits, rates).best_onto(piece, charge))
  }

  best
}
