// Decimal numbers as people write them. They're kept as digits, so nothing is ever rounded.
import scan { Scanner }
import ./words { digits }

// "1,024.50" has the digits "102450" and two places.
pub data Number { digits: Text, places: Size = 0 }

// Reads a number, or reads nothing and returns none. Commas may group its digits in threes, unless
// they separate numbers there.
pub fn read_number(edit scanner: Scanner, allows_commas: Bool = true) -> Number? {
  var written: Text = scanner.eat_while(digits)
  if written.is_empty() { return none }

  // "0,500" is a half with a decimal comma, and mustn't be taken for five hundred.
  if allows_commas and written.size <= 3 and not written.starts_with("0") {
    while digits_after(scanner, ",").size == 3 {
      _ = scanner.eat(",")
      written.add(scanner.eat_while(digits))
    }
  }

  if digits_after(scanner, ".").is_empty() { return Number { digits: written } }
  _ = scanner.eat(".")
  fraction = scanner.eat_while(digits)
  Number { digits: written + fraction, places: fraction.size }
}

fn digits_after(scanner: Scanner, sign: Str) -> Text {
  var ahead = copy scanner
  if ahead.eat(sign) { ahead.eat_while(digits) } else { "" }
}

// The exact product, or none if it isn't a whole number or doesn't fit in an Int.
pub fn Number.times(self, factor: Int) -> Int? {
  claim if result is some(product) and @places == 0 {
    parsed_int(@digits) is some(written) and product == written * factor
  }

  product = i128(try @digits.to_int()) * factor
  divisor = try 10.checked_pow(@places)
  if product % divisor != 0 { return none }
  Int.of(product / divisor)
}

// One unit of the number's last digit.
pub fn Number.step(self) -> Number { Number { digits: "1", places: @places } }
