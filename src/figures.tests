import scan

// Whether the text begins with a range, by the loose test and by the strict one.
fn ranges_in(text: Str) -> (Bool, Bool) {
  var loose = scan.new(text), strict = scan.new(text)
  (eat_loose_range(edit loose), eat_strict_range(edit strict))
}

test ranges_in {
  "10-20ms"    => (true, true)
  "10-20"      => (true, false)
  "10-20ms:40" => (false, true)
  "10-20%"     => (false, false)
  "2027-01-08" => (false, false)
  "(2ms)"      => (false, false)
}

fn figures_in(text: Str) -> (Figure?, Figure?) {
  var loose = scan.new(text), strict = scan.new(text)
  (read_loose_figure(edit loose), read_strict_figure(edit strict))
}

test figures_in {
  "40reqs" => (:count, :count)
  "5 ms"   => (:time, :time)
  "12:01"  => (:other, :other)
  "5%"     => (:other, :other)
  "1.2k"   => (:count, :other)
  "2nd"    => (:count, :other)
  "5 %"    => (:other, :count)
  "web2"   => (none, none)
}
