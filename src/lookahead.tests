const limits = Limits { capacity: 10, max_rise: 4, max_fall: 3, start: 0, end: 0 }

fn piece(from: Int, to: Int, slope: Int, intercept: Int) -> Piece {
  Piece { from, to, line: Line { slope, intercept } }
}

test "before the last interval, the battery has to be within a move of the final charge" {
  expect curve_before([piece(5, 5, 0, 0)], limits, Rates { buy: 3, sell: 2 })
    == [piece(1, 5, 3, -15), piece(6, 8, 2, -10)]
}

test "a curve stops at empty and at full" {
  expect curve_before([piece(0, 10, 0, 0)], limits, Rates { buy: -1, sell: -1 })
    == [piece(0, 6, 0, 4), piece(7, 10, -1, 10)]
}

test "the best move buys below the value of stored energy, sells above it, and else rests" {
  later = [piece(0, 10, 5, 0)]
  expect best_choice(later, limits, Rates { buy: 4, sell: 3 }, 5) == Choice { move: 4, profit: 29 }
  expect best_choice(later, limits, Rates { buy: 7, sell: 6 }, 5) == Choice { move: -3, profit: 28 }
  expect best_choice(later, limits, Rates { buy: 6, sell: 4 }, 5) == Choice { move: 0, profit: 25 }
  expect best_choice(later, limits, Rates { buy: 5, sell: 5 }, 5) == Choice { move: 0, profit: 25 }
}

expect best_choice([piece(10, 10, 0, 0)], limits, Rates { buy: 1, sell: 1 }, 5) is none

test "a discharge wins a tie with a charge of the same size, on one piece or on two" {
  even = Limits { ..limits, max_rise: 3 }
  later: List<Piece> = each([piece(0, 10, -3, 0)], [piece(0, 5, -3, 0), piece(6, 10, -3, 0)])
  expect best_choice(later, even, Rates { buy: -4, sell: -2 }, 5)
    == Choice { move: -3, profit: -12 }
}

test "the cost of a high charge bends a curve down above its level" {
  rates = Rates { buy: 0, sell: 0, high_charge_rate: 2, high_charge: 6 }
  expect less_high_charge_cost([piece(0, 3, 9, 0), piece(4, 8, 5, 1), piece(9, 10, 1, 30)], rates)
    == [piece(0, 3, 9, 0), piece(4, 6, 5, 1), piece(7, 8, 3, 13), piece(9, 10, -1, 42)]
}
