fn gap(slow_low: Int, slow_high: Int?, fast_low: Int, fast_high: Int?) -> Span? {
  gap_between(Bounds { low: slow_low, high: slow_high }, Bounds { low: fast_low, high: fast_high })
}

test gap {
  100, 400, 10, 50   => Span { low: 50, high: 390 }
  50, 100, 0, 50     => Span { low: 0, high: 100 }
  60, none, 0, 50    => Span { low: 10, high: none }
  49, 100, 0, 50     => none
  0, 50, 50, 100     => none
  60, 70, 50, none   => none
  60, none, 50, none => none
}

expect gap(Int.max_value(), none, 0, 1) == Span { low: Int.max_value() - 1, high: none }
