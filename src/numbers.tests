import scan

// Returns a hundred times the number that the text begins with, and the rest of the text.
fn hundredths(text: Str) -> (Int?, Text) {
  var scanner = scan.new(text)
  number = read_number(edit scanner) else return (none, text)
  (number.times(100), text[scanner.offset()..])
}

test hundredths {
  "12ms"                 => (1200, "ms")
  "1,024.50 "            => (102_450, " ")
  "1,2345"               => (100, ",2345")
  "0,500"                => (0, ",500")
  "1..2"                 => (100, "..2")
  "0.001"                => (none, "")
  "92233720368547759"    => (none, "")
  "99999999999999999999" => (none, "")
  "-1"                   => (none, "-1")
}
