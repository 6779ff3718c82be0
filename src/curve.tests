type Gap = Int where 0 <= it <= 2
type Length = Int where 0 <= it <= 6
type Slope = Int where -4 <= it <= 4
type Height = Int where -12 <= it <= 12

// Describes a piece by where it lies after the one before, so that any list of them is in order.
data Stretch { gap: Gap, length: Length, slope: Slope, height: Height }

fn piece(from: Int, to: Int, slope: Int, intercept: Int) -> Piece {
  Piece { from, to, line: Line { slope, intercept } }
}

fn curve_of(stretches: [Stretch]) -> List<Piece> {
  var curve = List<Piece>(), next = 0
  for stretch in stretches {
    from = next + stretch.gap
    to = from + stretch.length
    curve.push(piece(from, to, stretch.slope, stretch.height - stretch.slope * from))
    next = to + 1
  }

  curve
}

// The height of the highest piece at this charge.
fn height(pieces: [Piece], charge: Int) -> i128? {
  pieces
    .filter(each_piece => each_piece.from <= charge <= each_piece.to)
    .map(each_piece => each_piece.line.at(charge))
    .max()
}

fn is_in_order(curve: [Piece]) -> Bool {
  every at in 1..curve.size { curve[at - 1].to < curve[at].from }
}

test "the higher of two curves is right at every charge" (a: List<Stretch>, b: List<Stretch>) {
  both = curve_of(a) + curve_of(b)
  merged = higher_of(curve_of(a), curve_of(b))
  expect is_in_order(merged)
  for charge in -1..9 * max(a.size, b.size) + 1 {
    expect height(merged, charge) == height(both, charge)
  }
}

test "lines that cross between two charges make two pieces" {
  expect higher_of([piece(0, 9, 1, 0)], [piece(0, 9, -1, 7)])
    == [piece(0, 3, -1, 7), piece(4, 9, 1, 0)]
}

test "neighbors on one line are joined" {
  expect higher_of([piece(0, 3, 2, 1)], [piece(4, 9, 2, 1)]) == [piece(0, 9, 2, 1)]
  expect higher_of([piece(0, 3, 2, 1)], [piece(4, 4, 0, 9)]) == [piece(0, 4, 2, 1)]
  expect higher_of([piece(3, 3, 0, 7)], [piece(4, 9, 2, 1)]) == [piece(3, 9, 2, 1)]
}

test "a crossing below zero is rounded down too" {
  expect higher_of([piece(-1, 0, 0, 2)], [piece(-1, 0, 2, 3)])
    == [piece(-1, -1, 0, 2), piece(0, 0, 2, 3)]
}
