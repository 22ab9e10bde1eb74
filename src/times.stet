// Reading and printing lengths of time.
import scan { Scanner }
import ./buckets { Nanos, Span }
import ./numbers { Number, read_number }
import ./rounding { Digits, round_outward }
import ./words { letters }

pub table Unit | nanos: Int        | spellings: Str {
  ns           | 1                 | "ns nsec nsecs nanos nanosecond nanoseconds"
  us           | 1000              | "us usec usecs micros microsec microsecs microsecond microseconds"
  ms           | 1_000_000         | "ms msec msecs millis millisecond milliseconds"
  s            | 1_000_000_000     | "s sec secs second seconds"
  min          | 60_000_000_000    | "m min mins minute minutes"
  h            | 3_600_000_000_000 | "h hr hrs hour hours"
}

pub fn unit_named(word: Str) -> Unit? {
  if word.is_empty() { return none }  // Many numbers have no word after them, so skip the search.

  // A capital M is millions of something, and not minutes.
  if word == "M" { return none }
  lower = word.lower_ascii()
  Unit.all.first_where(unit => unit.spellings.words().has(lower))
}

// A time as it was written, which may leave its unit to the rest of the chart.
pub data Time { number: Number, unit: Unit?, multiplier: Int = 1 }

// Skips spaces and reads a unit, or reads nothing and returns none.
pub fn read_unit(edit scanner: Scanner) -> Unit? {
  var ahead = copy scanner
  ahead.skip_while(" ")
  unit = try unit_named(ahead.eat_while(letters))
  scanner = ahead
  unit
}

pub fn read_time(edit scanner: Scanner, allows_commas: Bool = true) -> Time? {
  scanner.skip_while(" ")
  number = try read_number(edit scanner, allows_commas)
  Time { number, unit: read_unit(edit scanner) }
}

// Returns none if the time is finer than a nanosecond, or too long to count in them.
pub fn Time.nanos(self, fallback: Unit) -> Nanos? {
  factor = try (@unit else fallback).nanos.checked_mul(@multiplier)
  Nanos.of(try @number.times(factor))
}

pub fn Time.ends_in_nine(self) -> Bool { @number.digits.ends_with("9") }

// One unit of the time's last digit. "9K" goes on to "10K", but bpftrace's "1K" is just 1,024.
pub fn Time.step(self) -> Time {
  Time {
    number: @number.step(),
    unit: @unit,
    multiplier: if @ends_in_nine() { @multiplier } else { 1 },
  }
}

// Prints every digit, since which way a bound may be rounded depends on which end it is. A time
// that was rounded up may not fit in Nanos.
pub fn show_time(time: i128) -> Text {
  require time >= 0

  if time == 0 { return "0" }
  unit: Unit = if time >= Unit.s.nanos {
    :s
  } else if time >= Unit.ms.nanos {
    :ms
  } else if time >= Unit.us.nanos {
    :us
  } else {
    :ns
  }

  fraction = Int(time % unit.nanos).zero_pad(unit.nanos.ilog10())
  number = "{time / unit.nanos}.{fraction}".without_trailing_zeros()
  "{number} {unit.name}"
}

pub fn show_span(span: Span, digits: Digits? = none) -> Text {
  shown = round_outward(span.low, span.high, digits)
  high = shown.high else return "{show_time(shown.low)} or more"
  "{show_time(shown.low)} to {show_time(high)}"
}
