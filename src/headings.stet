// Finds the unit that a chart's heading gives its times, as in "latency (ms)" or "@usecs:".
import scan
import ./lines { Line }
import ./numbers { letters }
import ./rows { count_words }
import ./times { Unit, unit_named }

// `above` is the lines between the chart and the one before it. Only the last paragraph of prose
// counts, and in that the nearest line that names a unit.
pub fn heading_unit(above: [Line]) -> Unit? {
  var has_seen_prose = false
  for line in reverse above {
    if line.kind is :blank and has_seen_prose { return none }
    if line.kind is :prose and line.text.find_in(letters) is not none { has_seen_prose = true }

    units = mentions(line.text).filter(mention => mention.is_heading).map(mention => mention.unit)
    first = units.first() else continue
    return if units.all(unit => unit == first) { first } else { none }
  }

  none
}

// Whether the line speaks of some other unit, even in passing.
pub fn mentions_other_unit(line: Line, unit: Unit) -> Bool {
  mentions(line.text).any(mention => mention.unit != unit)
}

data Mention { unit: Unit, is_heading: Bool }

fn mentions(text: Str) -> List<Mention> {
  var found = List<Mention>(), scanner = scan.new(text)
  loop {
    _ = scanner.eat_until_one_of(letters)
    before = text[..scanner.offset()]
    word = scanner.eat_while(letters)
    if word.is_empty() { return found }

    after = text[scanner.offset()..]
    if unit_named(word) is some(unit) and names_unit(before, word, after) {
      found.push(Mention { unit, is_heading: is_heading(before, word, after) })
    }
  }
}

// These seldom mean anything else.
const plain_names: List<Str> = [
  "ms", "msec", "msecs", "millis", "milliseconds", "usec", "usecs", "micros", "microsec",
  "microsecs", "microseconds", "nsec", "nsecs", "nanos", "nanoseconds", "secs", "seconds",
]

// Tells a unit from "every 5 seconds", "Bob's", "send us", "(US)" and "in us-east".
fn names_unit(before: Str, word: Str, after: Str) -> Bool {
  if before.trim_end().bytes.last() is some('0'..='9') { return false }
  if after.get(0) is some('-' | '0'..='9') { return false }
  if plain_names.has(word.lower_ascii()) { return word is not "Ms" | "MS" }
  if word != word.lower_ascii() { return false }

  // "server(s)" is a plural.
  is_bracketed = (before.ends_with(" (") or before == "(" or before.ends_with("["))
    and after.get(0) is some(')' | ']')
  is_bracketed or before.ends_with(" in ") or before.ends_with("_") or before == "#"
}

// What a heading says that the unit is of.
const subjects: List<Str> = [
  "all", "are", "buckets", "delay", "duration", "durations", "histogram", "lag", "latencies",
  "latency", "mine", "ping", "range", "ranges", "rtt", "time", "times", "timings", "unit", "units",
  "values",
]

// Unlike "in seconds", "in ms" is no figure of speech.
const symbols: List<Str> = [
  "s", "ms", "msec", "msecs", "micros", "usec", "usecs", "ns", "nsec", "nsecs",
]

const openings = ascii_set("([|:,=-#")
const closings = ascii_set(")]|:,.=-#(")

// Tells "times in seconds" and "seconds | count" from "a few seconds" and "it was back in seconds".
fn is_heading(before: Str, word: Str, after: Str) -> Bool {
  if after.trim_end().ends_with("?") { return false }
  if before.ends_with("_") { return true }

  has_in = last_word(before) == "in"
  lead = if has_in { before.trim_end()[..before.trim_end().size - 2] } else { before }
  if subjects.has(last_word(lead)) { return true }
  if has_in and symbols.has(word) { return last_word(lead) != "not" }

  // Otherwise it has to be a phrase by itself.
  next = first_word(after)
  is_first = openings.has(lead.trim_end().bytes.last() else ':')
  is_last = closings.has(after.trim_start().get(0) else ':')
  is_first and (is_last or subjects.has(next) or count_words.has(next) or next == "distribution")
}

fn last_word(text: Str) -> Text {
  trimmed = text.trim_end()
  trimmed[trimmed.trim_end_chars(letters).size..].lower_ascii()
}

fn first_word(text: Str) -> Text {
  trimmed = text.trim_start()
  trimmed[..trimmed.skip(0, letters)].lower_ascii()
}
