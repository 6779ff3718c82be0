test text {
  0, 6          => "0.000000"
  47_500_000, 6 => "47.500000"
  4, 7          => "0.0000004"
  1, 38         => "0.00000000000000000000000000000000000001"
}

expect text(i128.max_value(), 38) == "1.70141183460469231731687303715884105727"
expect text(i128.max_value(), most_places) == "0.0170141183460469231731687303715884105727"
