// Chooses how many neighbouring intervals share a row of the plan.
//
// A row is one instruction, so its intervals are all run at their average power. That ends at the
// same charge, but it may move energy to a worse price or fee, or keep the charge high for longer.
import ./forecast { Interval }
import ./units { Scale, Span }

// A run is as many neighbours as have the same action. Either each run is one block, or runs are
// cut wherever their average power would change their money.
pub type Joining = whole_runs | same_money

pub spec fn is_same_action(move: Int, other: Int) -> Bool {
  (move > 0) == (other > 0) and (move < 0) == (other < 0)
}

// Returns whether the average of these moves, which all have one action, has exactly their cash,
// fees and wear. The battery's own fees, and its wear on what's taken out, depend only on the
// total.
fn is_same_when_averaged(moves: [Int], intervals: [Interval], scale: Scale, start: Int) -> Bool {
  wear = scale.wear_rates()
  (span, total) = (i128(moves.size), i128(moves.sum()))

  // These add up what averaging changes. Each is multiplied by the span, to keep it whole.
  var cash: i128 = 0, fees: i128 = 0, high_charge_cost: i128 = 0
  var above = (start - wear.high_charge) * span, averaged_above = above
  for at, move in moves {
    interval = intervals[at]
    fee = (if move > 0 { interval.buy_fee } else { interval.sell_fee }) else 0
    cash += (total - move * span) * interval.price.units
    fees += (total - move * span) * fee.units
    above += move * span
    averaged_above += total
    high_charge_cost += max(averaged_above, 0) - max(above, 0)
  }

  cash == 0 and fees == 0 and (high_charge_cost == 0 or wear.high_charge_rate == 0)
}

// Returns the span of the row that begins with the first of these moves, at this charge.
pub fn first_span(
  joining: Joining,
  moves: [Int],
  intervals: [Interval],
  scale: Scale,
  charge: Int,
) -> Span {
  require moves.size == intervals.size >= 1
  claim result <= moves.size and every at in 0..result { is_same_action(moves[at], moves[0]) }
  claim match joining {
    :whole_runs => result == moves.size or not is_same_action(moves[result], moves[0])
    :same_money => result == moves.size or moves[result] != moves[result - 1]
  }

  run = moves.find_where(move => move.sign() != moves[0].sign()) else moves.size
  if joining is :whole_runs { return run }

  // Equal moves are their own average. A best plan's run is at full power in all but an interval
  // or two, so there are few other places to try.
  steady = moves.find_where(move => move != moves[0]) else moves.size
  for span in reverse steady + 1..run + 1 {
    is_at_change = span == moves.size or moves[span] != moves[span - 1]
    if is_at_change and is_same_when_averaged(moves[..span], intervals[..span], scale, charge) {
      return span
    }
  }

  steady
}
