// Works out how close to the final charge the battery can get.
import ./model { Limits, ends_at, is_closest_end }

// Where the battery is after heading for the final charge at full power, and resting once it's
// there.
spec fn heading(limits: Limits, intervals: Int) -> Int {
  if limits.end >= limits.start {
    min(limits.end, limits.start + limits.max_rise * intervals)
  } else {
    max(limits.end, limits.start - limits.max_fall * intervals)
  }
}

proof fn heading_keeps_the_limits(limits: Limits, intervals: Int) {
  require 0 <= intervals <= 1 << 48
  decreases intervals
  claim any moves: List<Int> {
    ends_at(heading(limits, intervals), moves, limits, intervals)
  }

  if intervals == 0 {
    prove ends_at(heading(limits, 0), [], limits, 0)
    return
  }

  heading_keeps_the_limits(limits, intervals - 1)
  spec before = heading(limits, intervals - 1)
  spec after = heading(limits, intervals)
  prove limits.allows(after - before) and limits.holds(after)
  prove every moves: List<Int> {
    if ends_at(before, moves, limits, intervals - 1) {
      ends_at(after, moves + [after - before], limits, intervals)
    }
  }
}

proof fn none_is_faster(moves: [Int], limits: Limits) {
  require every move in moves { limits.allows(move) }
  claim -limits.max_fall * moves.size <= moves.sum() <= limits.max_rise * moves.size

  if moves.size > 0 { none_is_faster(moves[..moves.size - 1], limits) }
}

pub fn closest_charge(limits: Limits, intervals: Size) -> Int {
  proved require intervals <= 1 << 48
  claim is_closest_end(result, limits, intervals)
  claim limits.start <= result <= limits.end or limits.end <= result <= limits.start

  proof heading_keeps_the_limits(limits, intervals)
  prove every rival: List<Int> {
    if rival.size == intervals and limits.are_kept_by(rival) {
      -limits.max_fall * intervals <= rival.sum() <= limits.max_rise * intervals
    }
  } by {
    none_is_faster(rival, limits)
  }

  highest = limits.start + i128(limits.max_rise) * intervals
  lowest = limits.start - i128(limits.max_fall) * intervals
  Int(i128(limits.end).clamp(lowest, highest))
}
