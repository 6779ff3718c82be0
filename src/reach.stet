// Works out how close to the final charge the battery can get.
import ./model { Limits, ends_at, is_closest_end }

spec fn charge_at_full_power(limits: Limits, intervals: Int) -> Int {
  if limits.end >= limits.start {
    min(limits.end, limits.start + limits.max_rise * intervals)
  } else {
    max(limits.end, limits.start - limits.max_fall * intervals)
  }
}

proof fn full_power_keeps_the_limits(limits: Limits, intervals: Int) {
  require intervals >= 0
  claim ends_at(
    charge_at_full_power(limits, intervals),
    limits.full_power_moves(intervals),
    limits,
    intervals,
  )

  if intervals > 0 { full_power_keeps_the_limits(limits, intervals - 1) }
}

pub fn closest_charge(limits: Limits, intervals: Size) -> Int {
  claim is_closest_end(result, limits, intervals)
  claim limits.start <= result <= limits.end or limits.end <= result <= limits.start

  proof full_power_keeps_the_limits(limits, intervals)
  prove every rival: List<Int> {
    if rival.size == intervals and limits.are_kept_by(rival) {
      -limits.max_fall * intervals <= rival.sum() <= limits.max_rise * intervals
    }
  }

  highest = limits.start + i128(limits.max_rise) * intervals
  lowest = limits.start - i128(limits.max_fall) * intervals
  Int(i128(limits.end).clamp(lowest, highest))
}
