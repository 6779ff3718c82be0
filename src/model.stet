// The scheduling problem, in whole units of stored energy and of money.
//
// A plan is a list with one move for each interval. A move is the change in stored energy: above
// zero to charge, below zero to discharge. Since it's one number, no interval can do both.

// What the battery can do.
pub data Limits { capacity: Int, max_rise: Int, max_fall: Int, start: Int, end: Int }
  where 0 <= start <= capacity, 0 <= end <= capacity, max_rise >= 0, max_fall >= 0

pub spec fn Limits.holds(self, charge: Int) -> Bool { 0 <= charge <= @capacity }
pub spec fn Limits.allows(self, move: Int) -> Bool { -@max_fall <= move <= @max_rise }

// What a unit of stored energy costs to add in one interval, and what it earns when it's taken out.
// Both include the losses, and both are below zero when the price is.
pub data Rates { buy: i128, sell: i128 }

pub spec fn Rates.earns(self, move: Int) -> Int { @sell * max(-move, 0) - @buy * max(move, 0) }

pub fn Rates.cash(self, move: Int) -> i128 {
  claim result == @earns(move)

  if move > 0 { -@buy * move } else { -@sell * move }
}
