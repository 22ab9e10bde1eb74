test read_share {
  "50"       => 500_000
  "p99.9"    => 999_000
  "100"      => 1_000_000
  "0"        => none
  "100.1"    => none
  "99.99999" => none
  "9x"       => none
  ""         => none
}

test read_edge {
  "1.5s"   => 1_500_000_000
  " 20 µs" => 20_000
  "0"      => 0
  "10"     => none
  "10ms+"  => none
}

test read_digits {
  "1"  => 1
  "9"  => 9
  "02" => 2
}

expect read_settings(Options {}) == Settings {}
expect read_settings(Options { percentiles: "50,,90" }) fails :percentiles
expect read_settings(Options { edges: "1,000ms" }) fails :edges
expect read_settings(Options { scale: each("0", "-1", "x", "1,5") }) fails :scale
