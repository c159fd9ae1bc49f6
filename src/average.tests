fn printed(runs: Size, divisor: Size) -> Text {
  if Average.of(runs, divisor) is some(average) { "{average}" } else { "none" }
}

test printed {
  20, 3      => "6.66"
  14, 2      => "7.00"
  21, 20     => "1.05"
  999, 1000  => "0.99"
  0, 1       => "0.00"
  5, 0       => "none"
  0, 0       => "none"
  1 << 56, 1 => "72057594037927936.00"
}

test "averages are compared exactly, and not as they print" {
  expect Average.of(14, 2) == Average.of(7, 1)

  large = each(1000, 1 << 56)
  (lower, higher) = (try Average.of(large - 2, large - 1), try Average.of(large - 1, large))
  expect "{lower}" == "{higher}" and lower != higher
  expect lower.is_below(higher) and not higher.is_below(lower) and not lower.is_below(lower)
}
