fn down_and_up(time: Nanos, digits: Digits?) -> (u64, u64?) {
  rounded = round_outward(time, time, digits)
  (rounded.low, rounded.high)
}

test down_and_up {
  0, 1                         => (0, 0)
  7, 1                         => (7, 7)
  11, 1                        => (10, 20)
  65_536, 2                    => (65_000, 66_000)
  131_072, 2                   => (130_000, 140_000)
  131_072, 6                   => (131_072, 131_072)
  131_072, none                => (131_072, 131_072)
  999_700, 3                   => (999_000, 1_000_000)
  1_000_000, 1                 => (1_000_000, 1_000_000)
  1_000_000_001, 9             => (1_000_000_000, 1_000_000_010)
  9_223_372_036_854_775_807, 1 => (9_000_000_000_000_000_000, 10_000_000_000_000_000_000)
}

expect round_outward(1234, none, 2) == Rounded { low: 1200, high: none }

// Works on the written digits, as one would by hand.
fn by_hand(time: Nanos, digits: Digits) -> (u64, u64?) {
  written = "{time}"
  kept = written.first_bytes(digits)
  zeros = "0".repeat(written.size - kept.size)
  down = "{kept}{zeros}"
  up = if down == written { down } else { "{number(kept) + 1}{zeros}" }
  (number(down), number(up))
}

fn number(text: Str) -> u64 { text.to_u64() else panic("{text} should be a number") }

test "rounding agrees with doing it by hand" (time: Nanos, digits: Digits) {
  expect down_and_up(time, digits) == by_hand(time, digits)
}

test "so it does around each power of ten" {
  time = 10.pow(each(0..=18)) + each(-1, 0, 1)
  for digits in 1..=9 { expect down_and_up(time, digits) == by_hand(time, digits) }
}
