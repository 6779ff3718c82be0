const slow = Limits { capacity: 10, max_rise: 3, max_fall: 2, start: 1, end: 9 }

test "the battery heads for the final charge at full power, and stops there" {
  expect [0, 1, 2, 3, 4].map(intervals => closest_charge(slow, intervals)) == [1, 4, 7, 9, 9]

  falling = Limits { ..slow, start: 9, end: 2 }
  expect [0, 1, 3, 4, 5].map(intervals => closest_charge(falling, intervals)) == [9, 7, 3, 2, 2]
}

test "the largest moves in the most intervals don't overflow" {
  most = Int.max_value()
  limits = Limits { capacity: most, max_rise: most, max_fall: most, start: most, end: 0 }
  expect closest_charge(limits, each(1 << 48, 1 << 56)) == 0
}
