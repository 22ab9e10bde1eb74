import scan

test "a word is only read whole" {
  var scanner = scan.new("  Total")
  expect not eat_any(edit scanner, ["to"]) and scanner.offset() == 0
  expect eat_any(edit scanner, ["to", "total"]) and scanner.is_at_end()
}
