// Finds the unit that a chart's heading gives its times, as in "latency (ms)" or "@usecs:".
import scan
import ./lines { Line }
import ./numbers { letters }
import ./times { Unit, unit_named }

// `above` is the lines between the chart and the one before it. Only the last paragraph of prose
// counts, and in that the nearest line that names a unit.
pub fn heading_unit(above: [Line]) -> Unit? {
  var has_seen_prose = false
  for line in reverse above {
    if line.kind is :blank and has_seen_prose { return none }
    if line.kind is :prose and line.text.find_in(letters) is not none { has_seen_prose = true }

    units = units_named(line.text)
    first = units.first() else continue
    return if units.all(unit => unit == first) { first } else { none }
  }

  none
}

fn units_named(text: Str) -> List<Unit> {
  var units = List<Unit>(), scanner = scan.new(text)
  loop {
    _ = scanner.eat_until_one_of(letters)
    before = text[..scanner.offset()]
    word = scanner.eat_while(letters)
    if word.is_empty() { return units }
    if unit_named(word) is some(unit) and names_unit(before, word, text[scanner.offset()..]) {
      units.push(unit)
    }
  }
}

// These seldom mean anything else.
const plain_names: List<Str> = [
  "ms", "msec", "msecs", "millis", "milliseconds", "usec", "usecs", "micros", "microsec",
  "microsecs", "microseconds", "nsec", "nsecs", "nanos", "nanoseconds", "secs", "seconds",
]

// Tells a unit from "every 5 seconds", "Bob's", "send us", "(US)" and "in us-east".
fn names_unit(before: Str, word: Str, after: Str) -> Bool {
  if before.trim_end().bytes.last() is some('0'..='9') { return false }
  if after.get(0) is some('-' | '0'..='9') { return false }
  if plain_names.has(word.lower_ascii()) { return word is not "Ms" | "MS" }
  if word != word.lower_ascii() { return false }

  // "server(s)" is a plural.
  is_bracketed = (before.ends_with(" (") or before == "(" or before.ends_with("["))
    and after.get(0) is some(')' | ']')
  is_bracketed or before.ends_with(" in ") or before.ends_with("_") or before == "#"
}
