import scan

fn nanos_in(text: Str) -> Int? {
  var scanner = scan.new(text)
  (try read_time(edit scanner)).nanos(:ms)
}

test nanos_in {
  "15"          => 15_000_000
  "1.5 Seconds" => 1_500_000_000
  "2m"          => 120_000_000_000
  "250us"       => 250_000
  "7 servers"   => 7_000_000
  "0.5ns"       => none
  "9999999 h"   => none
}

test show_time {
  0              => "0"
  900            => "900 ns"
  1_024_000      => "1.024 ms"
  100_000_000    => "100 ms"
  90_000_000_001 => "90.000000001 s"
}

expect unit_named("M") is none

test "a printed time reads back exactly" (time: Nanos) { expect nanos_in(show_time(time)) == time }
