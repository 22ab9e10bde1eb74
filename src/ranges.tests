import scan

// Returns the ends in microseconds, which is also the unit if none is written.
fn ends(text: Str) -> Text {
  var scanner = scan.new(text)
  range = read_range(edit scanner) else return "no range"
  unit = range.unit() else :us
  "{micros(range.low, unit)} {micros(range.high, unit)} {range.ending}{text[scanner.offset()..]}"
}

fn micros(time: Time?, unit: Unit) -> Text {
  nanos = (time else return "_").nanos(unit) else return "?"
  "{nanos / 1000}"
}

test ends {
  "0-10ms ###"     => "0 10000 unstated ###"
  " 500 ms TO 1 s" => "500000 1000000 unstated"
  "1..2.5 ms"      => "1000 2500 unstated"
  "1,000 - 2,000"  => "1000 2000 unstated"
  "4 -> 7 : 3"     => "4 7 stepped : 3"
  "<1ms"           => "_ 1000 sharp"
  "<= 1ms"         => "_ 1000 unstated"
  "over 2 s"       => "2000000 _ unstated"
  "500+ ms"        => "500000 _ unstated"
  "5 ms or more"   => "5000 _ unstated"
  "5 - inf ms"     => "5000 _ unstated"
  "[100,200) ms"   => "100000 200000 sharp"
  "[1,000, 2,000)" => "1000 2000 sharp"
  "[0s,   10ms]"   => "0 10000 unstated"
  "[500ms, +Inf]"  => "500000 _ unstated"
  "(-inf, 5]"      => "_ 5 unstated"
  "[512K, 1M)"     => "524288 1048576 sharp"
  "[100, ...)"     => "100 _ sharp"
  "[1] 7"          => "1 1 unstated 7"
  "10ms"           => "no range"
  "10 total"       => "no range"
  "-5-10"          => "no range"
  "[...]"          => "no range"
  "[12:30]"        => "no range"
  "0,5-1,0 s"      => "no range"
}

fn leads(first: Str, second: Str) -> Bool {
  var scanner = scan.new("{first} {second}")
  range = read_range(edit scanner) else panic("the tests only have ranges")
  range.leads_to(read_range(edit scanner) else panic("the tests only have ranges"))
}

test leads {
  "10-20", "20-30"     => true
  "10-19", "20-30"     => true
  "0.0-0.4", "0.5+"    => true
  "<10ms", "10-20ms"   => true
  "500-1000ms", "1-2s" => true
  "500-1000ms", "1-2"  => true
  "[1]", "[2, 4)"      => true
  "[1]", "[1]"         => false
  "[10, 19)", "20-30"  => false
  "10-18", "20-30"     => false
  "10-20ms", "20-30s"  => false
  "<10", "<20"         => false
  "20-30", "10-20"     => false
}
