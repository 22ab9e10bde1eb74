// Picks out the ranges and counts in a line that can't be read as a row, from among the dates,
// times of day and percentages that resemble them.
//
// Each has a loose test and a strict one. lookalikes.stet can afford to be loose, since it weighs
// the line's other words too. outlines.stet passes over those words, so it has to be strict.
import scan { Scanner }
import ./ranges { Range, read_range }
import ./rows { count_words }
import ./times { read_time }
import ./words { digits, eat_any, is_in_word }

// "10-20" will do, but not "10-20%" or the start of "2027-01-08".
pub fn eat_loose_range(edit scanner: Scanner) -> Bool {
  eat_range_if(edit scanner, (range, after) => {
    is_percentage = range.unit() is none and after.starts_with("%")
    not is_percentage and not starts_with_joined_digits(after)
  })
}

// It has to have a unit. Then it's no date, so a count may be joined on, as in "10-20ms:40".
pub fn eat_strict_range(edit scanner: Scanner) -> Bool {
  eat_range_if(edit scanner, (range, _) => range.unit() is not none)
}

// `is_wanted` gets the range and the text after it. A single value, as in "(2)", is a count here.
fn eat_range_if(edit scanner: Scanner, is_wanted: fn(Range, Str) -> Bool) -> Bool {
  var ahead = copy scanner
  range = read_range(edit ahead) else return false
  if range.low == range.high or not is_wanted(range, ahead.rest) { return false }
  scanner = ahead
  true
}

pub type Figure = time | count | other

// Any number is a count, even the one in "1.2k", unless it's a time, a date or a percentage. A word
// that's joined to it is left for the caller to weigh.
pub fn read_loose_figure(edit scanner: Scanner) -> Figure? {
  time = try read_time(edit scanner)
  if time.unit is not none { return :time }
  is_joined = eat_joined_digits(edit scanner)
  if eat_any(edit scanner, ["%"]) or is_joined { :other } else { :count }
}

// Reads a number and whatever is joined to it. A count also has to be whole, and no part of a word
// such as "2nd". Only a percent sign that touches it makes it a percentage.
pub fn read_strict_figure(edit scanner: Scanner) -> Figure? {
  time = try read_time(edit scanner)
  is_joined = eat_joined_digits(edit scanner)
  suffix = eat_word(edit scanner).lower_ascii()
  if time.unit is not none { return :time }
  if is_joined or time.number.places > 0 or scanner.eat("%") { return :other }
  if suffix is "" | "k" or count_words.has(suffix) { :count } else { :other }
}

// The digits in "web2" and "v1.2" aren't numbers.
pub fn eat_word(edit scanner: Scanner) -> Text {
  word: Text = scanner.eat_chars_while(symbol => is_in_word(symbol))
  if word.bytes.last() is some('0'..='9') { _ = eat_joined_digits(edit scanner) }
  word
}

const joiners = ascii_set("-:/.")

fn starts_with_joined_digits(text: Str) -> Bool {
  text.get(0) is some(sign) and joiners.has(sign) and text.get(1) is some('0'..='9')
}

// Reads the rest of a date or a time of day, as in "-01-08" or ":01".
fn eat_joined_digits(edit scanner: Scanner) -> Bool {
  is_joined = starts_with_joined_digits(scanner.rest)
  while starts_with_joined_digits(scanner.rest) {
    _ = scanner.next()
    scanner.skip_while(digits)
  }

  is_joined
}
