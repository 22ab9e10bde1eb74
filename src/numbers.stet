// Decimal numbers as people write them. They're kept as digits, so nothing is ever rounded.
import scan { Scanner }

pub const digits = ascii_set("0123456789")
pub const letters = ascii_set_where(c => c is 'a'..='z' | 'A'..='Z')

// "1,024.50" has the digits "102450" and two places.
pub data Number { digits: Text, places: Size = 0 }

// Reads a number, or reads nothing and returns none. Commas may group its digits in threes, unless
// they separate numbers there.
pub fn read_number(edit scanner: Scanner, allows_commas: Bool = true) -> Number? {
  var written: Text = scanner.eat_while(digits)
  if written.is_empty() { return none }

  // "0,500" is a half with a decimal comma, and mustn't be taken for five hundred.
  if allows_commas and written.size <= 3 and not written.starts_with("0") {
    while digits_after(scanner, ",").size == 3 {
      _ = scanner.eat(",")
      written.add(scanner.eat_while(digits))
    }
  }

  if digits_after(scanner, ".").is_empty() { return Number { digits: written } }
  _ = scanner.eat(".")
  fraction = scanner.eat_while(digits)
  Number { digits: written + fraction, places: fraction.size }
}

fn digits_after(scanner: Scanner, sign: Str) -> Text {
  var ahead = copy scanner
  if ahead.eat(sign) { ahead.eat_while(digits) } else { "" }
}

// The exact product, or none if it isn't a whole number or doesn't fit in an Int.
pub fn Number.times(self, factor: Int) -> Int? {
  claim if result is some(product) and @places == 0 {
    parsed_int(@digits) is some(written) and product == written * factor
  }

  product = i128(try @digits.to_int()) * factor
  divisor = try 10.checked_pow(@places)
  if product % divisor != 0 { return none }
  Int.of(product / divisor)
}

// One unit of the number's last digit.
pub fn Number.step(self) -> Number { Number { digits: "1", places: @places } }

// Skips spaces and reads the first of the choices that comes next, in capitals or not. If none
// does, it reads nothing. A choice that ends with a letter has to end a word.
pub fn eat_any(edit scanner: Scanner, choices: [Str]) -> Bool {
  for choice in choices {
    var ahead = copy scanner
    ahead.skip_while(" ")
    if not eat_no_case(edit ahead, choice) { continue }
    if is_letter(choice.bytes.last()) and is_letter(ahead.peek_byte()) { continue }
    scanner = ahead
    return true
  }

  false
}

fn eat_no_case(edit scanner: Scanner, lower: Str) -> Bool {
  for wanted in lower.chars {
    found = scanner.next() else return false
    if found.lower_ascii() != wanted { return false }
  }

  true
}

fn is_letter(byte: u8?) -> Bool { byte is some(present) and present.is_letter() }
