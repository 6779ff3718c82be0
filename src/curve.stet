// A curve gives the most profit that can be made from each level of charge. It's a list of straight
// pieces, so its size doesn't depend on how finely charge is measured. A charge that no piece
// covers is one from which the battery can't finish.
//
// The functions here keep the pieces in order of charge, with no overlaps, which keeps curves
// short.

pub data Line { slope: i128, intercept: i128 }

pub fn Line.at(self, charge: Int) -> i128 { @slope * charge + @intercept }

// The part of a line from one charge to another, both included.
pub data Piece { from: Int, to: Int, line: Line } where from <= to

pub spec data Point { charge: Int, profit: Int }

pub spec fn Line.height(self, charge: Int) -> Int { @slope * charge + @intercept }

pub spec fn is_under_line(point: Point, line: Line, from: Int, to: Int) -> Bool {
  from <= point.charge <= to and point.profit <= line.height(point.charge)
}

pub spec fn is_under_piece(point: Point, piece: Piece) -> Bool {
  is_under_line(point, piece.line, piece.from, piece.to)
}

// What a curve means: from this point's charge, at least its profit can be made.
pub spec fn is_under(point: Point, curve: [Piece]) -> Bool {
  any piece in curve { is_under_piece(point, piece) }
}

fn Piece.lies_on(self, line: Line) -> Bool {
  @line == line or (@from == @to and @line.at(@from) == line.at(@from))
}

// Adds a piece at the end, and joins it to the last one if a single line will do for both.
pub fn append(edit curve: List<Piece>, piece: Piece) {
  claim every point: Point {
    is_under(point, curve) == (is_under(point, old curve) or is_under_piece(point, piece))
  }

  if curve.last() is some(last) and last.to + 1 == piece.from {
    if piece.lies_on(last.line) {
      curve[curve.size - 1] = Piece { ..last, to: piece.to }
      return
    }

    if last.lies_on(piece.line) {
      curve[curve.size - 1] = Piece { ..piece, from: last.from }
      return
    }
  }

  curve.push(piece)
}

// Returns the last charge at which `first` is at least as high as `second`, which overtakes it.
fn crossing(first: Line, second: Line, from: Int, to: Int) -> Int {
  require from <= to, first.at(from) >= second.at(from), first.at(to) < second.at(to)
  claim from <= result < to
  claim every charge in from..=to {
    (first.height(charge) >= second.height(charge)) == (charge <= result)
  }

  Int((first.intercept - second.intercept).floor_div(second.slope - first.slope))
}

// Adds whichever of the two lines is higher, for each charge in a range.
fn append_higher(edit curve: List<Piece>, a: Line, b: Line, from: Int, to: Int) {
  require from <= to
  claim every point: Point {
    is_under(point, curve)
      == (is_under(point, old curve)
        or is_under_line(point, a, from, to)
        or is_under_line(point, b, from, to))
  }

  (first, second) = if a.at(from) >= b.at(from) { (a, b) } else { (b, a) }
  if first.at(to) >= second.at(to) {
    append(edit curve, Piece { from, to, line: first })
  } else {
    last = crossing(first, second, from, to)
    append(edit curve, Piece { from, to: last, line: first })
    append(edit curve, Piece { from: last + 1, to, line: second })
  }
}

// The part of a curve that a sweep from low charge to high hasn't passed yet.
type Sweep { pieces: List<Piece>, next: Size = 0 }

spec fn Sweep.has(self, point: Point) -> Bool {
  any at in @next..@pieces.size { is_under_piece(point, @pieces[at]) }
}

spec fn charges_in(pieces: [Piece]) -> Int { pieces.sum(piece => piece.to - piece.from + 1) }

spec fn Sweep.charges_left(self) -> Int {
  claim result >= 0

  charges_in(@pieces[min(@next, @pieces.size)..])
}

fn Sweep.peek(self) -> Piece? {
  if @next < @pieces.size { @pieces[@next] } else { none }
}

// Removes the next piece as far as the charge `to`, and returns what it removed.
fn Sweep.cut(edit self, to: Int) -> Piece {
  require @next < @pieces.size, @pieces[@next].from <= to
  claim result == Piece { ..(old @pieces)[old @next], to: min(to, (old @pieces)[old @next].to) }
  claim every point: Point {
    (old self).has(point) == (is_under_piece(point, result) or @has(point))
  }

  claim @charges_left() < (old self).charges_left()

  piece = @pieces[@next]
  if piece.to <= to {
    @next += 1
    piece
  } else {
    @pieces[@next] = Piece { ..piece, from: to + 1 }
    Piece { ..piece, to }
  }
}

// Returns the curve that follows the higher of the two at every charge.
pub fn higher_of(take a: List<Piece>, take b: List<Piece>) -> List<Piece> {
  claim every point: Point {
    is_under(point, result) == (is_under(point, old a) or is_under(point, old b))
  }

  var merged = List<Piece>()
  merged.reserve(a.size + b.size)
  var left = Sweep { pieces: a }, right = Sweep { pieces: b }
  loop {
    decreases left.charges_left() + right.charges_left()
    invariant every point: Point {
      (is_under(point, merged) or left.has(point) or right.has(point))
        == (is_under(point, old a) or is_under(point, old b))
    }

    match (left.peek(), right.peek()) {
      (none, none) => return merged
      (some(x), none) => append(edit merged, left.cut(x.to))
      (none, some(y)) => append(edit merged, right.cut(y.to))
      (some(x), some(y)) if x.from < y.from => append(edit merged, left.cut(y.from - 1))
      (some(x), some(y)) if y.from < x.from => append(edit merged, right.cut(x.from - 1))
      (some(x), some(y)) => {
        to = min(x.to, y.to)
        append_higher(edit merged, left.cut(to).line, right.cut(to).line, x.from, to)
      }
    }
  }
}
