// Looks one interval ahead. Given the curve of the profit that's still to be made after an
// interval, this finds the curve before it, and the move that makes that profit.
import ./curve { Line, Piece, Point, is_under, is_under_line, is_under_piece }
import ./model { Limits, Rates, wins_tie }

// One direction of trade: any move from `least` to `most`, at a cost of `rate` times the move.
data Trade { least: Int, most: Int, rate: i128 } where least <= most

// The charge after a move, and the part of the profit that's left to make.
spec fn Trade.after(self, point: Point, move: Int) -> Point {
  Point { charge: point.charge + move, profit: point.profit + @rate * move }
}

spec fn Trade.lands_under_piece(self, point: Point, piece: Piece) -> Bool {
  any move in @least..=@most { is_under_piece(@after(point, move), piece) }
}

// A piece and a trade are both straight, so no move onto the piece beats the highest or the lowest.
proof fn best_at_an_end(trade: Trade, point: Point, piece: Piece) {
  spec best = if piece.line.slope >= trade.rate {
    min(trade.most, piece.to - point.charge)
  } else {
    max(trade.least, piece.from - point.charge)
  }

  claim trade.lands_under_piece(point, piece)
    == (trade.least <= best <= trade.most and is_under_piece(trade.after(point, best), piece))

  // Changing any other move to the best one gains this much.
  prove every move in trade.least..=trade.most {
    if piece.from <= point.charge + move <= piece.to {
      (piece.line.slope - trade.rate) * (best - move) >= 0
    }
  }
}

spec fn Trade.lands_under(self, point: Point, later: [Piece]) -> Bool {
  any piece in later { @lands_under_piece(point, piece) }
}

fn charging(limits: Limits, rates: Rates) -> Trade {
  Trade { least: 0, most: limits.max_rise, rate: rates.buy }
}

fn discharging(limits: Limits, rates: Rates) -> Trade {
  Trade { least: -limits.max_fall, most: 0, rate: rates.sell }
}

// The profit of making the same move from every charge, and landing on `line`.
fn Trade.moving_by(self, move: Int, line: Line) -> Line {
  Line { slope: line.slope, intercept: line.at(move) - @rate * move }
}

// The profit of moving from every charge to the same one on `line`.
fn Trade.moving_to(self, charge: Int, line: Line) -> Line {
  Line { slope: @rate, intercept: line.at(charge) - @rate * charge }
}

// Adds a line for the charges from `from` to `to` that the battery can hold, if there are any.
fn append_within(edit pieces: List<Piece>, capacity: Int, from: Int, to: Int, line: Line) {
  claim every point: Point {
    is_under(point, pieces)
      == (is_under(point, old pieces)
        or (0 <= point.charge <= capacity and is_under_line(point, line, from, to)))
  }

  low = max(from, 0)
  high = min(to, capacity)
  if low <= high {
    curve.append(edit pieces, Piece { from: low, to: high, line })
  }
}

// The most profit from each charge, if the trade has to land on this piece. It lands as high
// as it can if stored energy is worth the rate, and otherwise as low.
fn Trade.before_piece(self, piece: Piece, capacity: Int) -> List<Piece> {
  claim every point: Point {
    is_under(point, result) == (0 <= point.charge <= capacity and @lands_under_piece(point, piece))
  } by {
    best_at_an_end(self, point, piece)
  }

  Piece { from, to, line } = piece
  var pieces = List<Piece>()
  if line.slope >= @rate {
    append_within(edit pieces, capacity, from - @most, to - @most, @moving_by(@most, line))
    append_within(edit pieces, capacity, to - @most + 1, to - @least, @moving_to(to, line))
  } else {
    append_within(edit pieces, capacity, from - @most, from - @least - 1, @moving_to(from, line))
    append_within(edit pieces, capacity, from - @least, to - @least, @moving_by(@least, line))
  }

  pieces
}

// The most profit from each charge, if the trade may land on any of these pieces.
fn Trade.before_curve(self, later: [Piece], capacity: Int) -> List<Piece> {
  claim every point: Point {
    is_under(point, result) == (0 <= point.charge <= capacity and @lands_under(point, later))
  }

  if later.is_empty() { return [] }
  if later.size == 1 { return @before_piece(later[0], capacity) }
  half = later.size / 2
  curve.higher_of(@before_curve(later[..half], capacity), @before_curve(later[half..], capacity))
}

// The profit that has to be made after an interval, to leave this much once a high charge is paid
// for.
pub spec fn plus_high_charge_cost(point: Point, rates: Rates) -> Point {
  Point { charge: point.charge, profit: point.profit + rates.high_charge_cost(point.charge) }
}

// Takes the cost of ending an interval at each charge off the curve that follows the interval.
pub fn less_high_charge_cost(take later: List<Piece>, rates: Rates) -> List<Piece> {
  claim every point: Point {
    is_under(point, result) == is_under(plus_high_charge_cost(point, rates), old later)
  }

  if rates.high_charge_rate == 0 { return later }
  var pieces = List<Piece>()
  pieces.reserve(later.size + 1)
  for piece in later { append_bent(edit pieces, piece, rates) }

  pieces
}

// Adds the piece as it is up to the high charge, and bent down from there on.
fn append_bent(edit pieces: List<Piece>, piece: Piece, rates: Rates) {
  claim every point: Point {
    is_under(point, pieces)
      == (is_under(point, old pieces) or is_under_piece(plus_high_charge_cost(point, rates), piece))
  }

  Piece { from, to, line } = piece
  if from <= rates.high_charge {
    curve.append(edit pieces, Piece { from, to: min(to, rates.high_charge), line })
  }

  if to > rates.high_charge {
    bent = Line {
      slope: line.slope - rates.high_charge_rate,
      intercept: line.intercept + rates.high_charge_rate * rates.high_charge,
    }

    curve.append(edit pieces, Piece { from: max(from, rates.high_charge + 1), to, line: bent })
  }
}

// The charge after a move, and the part of the profit that's left to make.
pub spec fn after(point: Point, rates: Rates, move: Int) -> Point {
  Point { charge: point.charge + move, profit: point.profit - rates.earns(move) }
}

// Some move within the power limits leads from this point to one under the later curve.
pub spec fn leads_under(point: Point, later: [Piece], limits: Limits, rates: Rates) -> Bool {
  any move in -limits.max_fall..=limits.max_rise { is_under(after(point, rates, move), later) }
}

// Returns the curve before an interval, given the one after it. It takes the better of charging and
// discharging and never a mix, which is what a negative price would otherwise reward.
pub fn curve_before(later: [Piece], limits: Limits, rates: Rates) -> List<Piece> {
  claim every point: Point {
    is_under(point, result)
      == (limits.holds(point.charge) and leads_under(point, later, limits, rates))
  }

  curve.higher_of(
    charging(limits, rates).before_curve(later, limits.capacity),
    discharging(limits, rates).before_curve(later, limits.capacity),
  )
}

// A move, and the profit of making it and then following the best plan to the end.
pub data Choice { move: Int, profit: i128 }

// The choice makes more than this profit, or makes the same and wins the tie with this move.
pub spec fn beats(choice: Choice?, move: Int, profit: Int) -> Bool {
  choice is some(found)
    and (found.profit > profit or (found.profit == profit and wins_tie(found.move, move)))
}

// The move is allowed, and its profit can really be made.
pub spec fn is_sound(
  choice: Choice,
  later: [Piece],
  limits: Limits,
  rates: Rates,
  charge: Int,
) -> Bool {
  limits.allows(choice.move)
    and is_under(after(Point { charge, profit: choice.profit }, rates, choice.move), later)
}

// Of two moves with the same profit, the smaller one wins, so the battery rests if it gains
// nothing. If they're the same size too, the discharge wins, since its power is never the higher.
fn better(a: Choice?, b: Choice?) -> Choice? {
  first = a else return b
  second = b else return a
  is_preferred = (second.move.abs(), second.move) < (first.move.abs(), first.move)
  if second.profit > first.profit or (second.profit == first.profit and is_preferred) {
    b
  } else {
    a
  }
}

fn Trade.choice(self, charge: Int, move: Int, line: Line) -> Choice {
  Choice { move, profit: line.at(charge + move) - @rate * move }
}

// Profit is straight in the move, so a move in between earns less than an end, or the same as both.
proof fn an_end_wins(line: Line, rate: i128, charge: Int, low: Int, move: Int, high: Int) {
  spec at_low = line.height(charge + low) - rate * low
  spec at_move = line.height(charge + move) - rate * move
  spec at_high = line.height(charge + high) - rate * high
  claim if low < move < high {
    at_low > at_move or at_high > at_move or at_low == at_move == at_high
  }

  // The gain from the move up to one end has the same sign as the gain from the other up to it.
  prove at_high - at_move == (line.slope - rate) * (high - move)
    and at_move - at_low == (line.slope - rate) * (move - low)
}

// The best move that lands on this piece, or none if it's out of reach.
fn Trade.best_onto(self, piece: Piece, charge: Int) -> Choice? {
  proved require @least == 0 or @most == 0
  claim if result is some(choice) {
    @least <= choice.move <= @most
      and is_under_piece(@after(Point { charge, profit: choice.profit }, choice.move), piece)
  }

  claim every point: Point {
    every move in @least..=@most {
      if point.charge == charge and is_under_piece(@after(point, move), piece) {
        beats(result, move, point.profit)
      }
    }
  }

  low = max(@least, piece.from - charge)
  high = min(@most, piece.to - charge)
  if low > high { return none }
  lowest = @choice(charge, low, piece.line)
  highest = @choice(charge, high, piece.line)
  prove every point: Point {
    every move in low..=high {
      if point.charge == charge and is_under_piece(@after(point, move), piece) {
        beats(lowest, move, point.profit) or beats(highest, move, point.profit)
      }
    }
  } by {
    an_end_wins(piece.line, @rate, charge, low, move, high)
  }

  better(lowest, highest)
}

// Returns the best move from this charge, or none if no move lands on the curve.
pub fn best_choice(later: [Piece], limits: Limits, rates: Rates, charge: Int) -> Choice? {
  claim if result is some(choice) { is_sound(choice, later, limits, rates, charge) }
  claim every point: Point {
    every move in -limits.max_fall..=limits.max_rise {
      if point.charge == charge and is_under(after(point, rates, move), later) {
        beats(result, move, point.profit)
      }
    }
  }

  var best: Choice? = none
  for at, piece in later {
    // The best so far beats every move onto the pieces that have been tried.
    invariant every point: Point {
      every move in -limits.max_fall..=limits.max_rise {
        if point.charge == charge and is_under(after(point, rates, move), later[..at]) {
          beats(best, move, point.profit)
        }
      }
    }

    best = better(best, charging(limits, rates).best_onto(piece, charge))
    best = better(best, discharging(limits, rates).best_onto(piece, charge))
  }

  best
}
