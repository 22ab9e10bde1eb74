// Finds the unit that a chart's heading gives its times, as in "latency (ms)" or "@usecs:".
import scan
import ./initials { are_initials, without_initials }
import ./lines { Line }
import ./numbers { read_number }
import ./rows { count_words }
import ./sentences { split_sentences }
import ./times { Unit, unit_named }
import ./words { ends_in_word, letters }

// The nearest line that gives a unit decides.
pub fn heading_unit(heading: [Line]) -> Unit? {
  for line in reverse heading {
    units = units_given(line)
    first = units.first() else continue
    return if units.all(unit => unit == first) { first } else { none }
  }

  none
}

// The units that the line gives as a heading would.
pub fn units_given(line: Line) -> List<Unit> {
  mentions(without_initials(line.text))
    .filter(mention => mention.force == :given)
    .map(mention => mention.unit)
}

// Whether the line speaks of some other unit, even in passing.
pub fn mentions_other_unit(line: Line, unit: Unit) -> Bool {
  mentions(line.text).any(mention => mention.unit != unit and mention.force != :possible)
}

// Whether a word of the line may so much as stand for some other unit.
pub fn may_mean_other_unit(line: Line, unit: Unit) -> Bool {
  mentions(line.text).any(mention => mention.unit != unit)
}

type Force =
  | given       // "latency (s)"
  | in_passing  // "a few seconds"
  | possible    // "latency(s)", which may be a plural, or "Alpha (US)"

data Mention { unit: Unit, force: Force }

fn mentions(text: Str) -> List<Mention> {
  sentences = split_sentences(text)
  var found = List<Mention>(), scanner = scan.new(text)
  loop {
    _ = scanner.eat_until_one_of(letters)
    before = text[..scanner.offset()]
    word = scanner.eat_while(letters)
    if word.is_empty() { return found }

    after = text[scanner.offset()..]
    unit =
      unit_named(if is_bracketed(before, after) { word.lower_ascii() } else { word }) else continue
    if names_unit(before, word, after) {
      is_asked = sentences[sentences.partition_point(each => each.end <= before.size)].is_question
      is_given = not is_asked and is_heading(before, word, after)
      found.push(Mention { unit, force: if is_given { :given } else { :in_passing } })
    } else if may_name_unit(before, word, after) {
      found.push(Mention { unit, force: :possible })
    }
  }
}

// These seldom mean anything else.
const plain_names: List<Str> = [
  "ms", "msec", "msecs", "millis", "milliseconds", "usec", "usecs", "micros", "microsec",
  "microsecs", "microseconds", "nsec", "nsecs", "nanos", "nanoseconds", "secs", "seconds",
]

// Tells a unit from "every 5 seconds", "Bob's", "send us", "server(s)", "(US)" and "in us-east".
fn names_unit(before: Str, word: Str, after: Str) -> Bool {
  if is_bracketed(before, after) {
    return not are_initials(word) and not may_be_plural(before, word, after)
  }

  if belongs_to_neighbor(before, after) { return false }
  if plain_names.has(word.lower_ascii()) { return word is not "Ms" | "MS" }
  word == word.lower_ascii()
    and (before.ends_with(" in ") or before.ends_with("_") or before == "#")
}

// These often mean something else.
const ambiguous_names: List<Str> = ["h", "m", "min", "ms", "s", "second", "us"]

fn may_name_unit(before: Str, word: Str, after: Str) -> Bool {
  if belongs_to_neighbor(before, after) { return false }
  names_column =
    before.ends_with(" ") and count_words.has(first_word(after.trim_start_chars(dividers)))
  not ambiguous_names.has(word.lower_ascii())
    or is_bracketed(before, after)
    or is_heading(before.trim_suffix("/"), word, after)
    or names_column
}

const dividers = ascii_set(" |:")

fn is_bracketed(before: Str, after: Str) -> Bool {
  before.trim_end().bytes.last() is some('(' | '[') and after.trim_start().get(0) is some(')' | ']')
}

fn may_be_plural(before: Str, word: Str, after: Str) -> Bool {
  word == "s" and after.starts_with(")") and ends_in_word(before.strip_suffix("(") else "")
}

// The word is a number's unit, or the start of a name.
fn belongs_to_neighbor(before: Str, after: Str) -> Bool {
  before.trim_end().bytes.last() is some('0'..='9') or after.get(0) is some('-' | '0'..='9')
}

// What a heading says that the unit is of.
const subjects: List<Str> = [
  "all", "are", "buckets", "delay", "duration", "durations", "histogram", "lag", "latencies",
  "latency", "mine", "ping", "range", "ranges", "rtt", "time", "times", "timings", "unit", "units",
  "values",
]

// Unlike "in seconds", "in ms" is no figure of speech.
const symbols: List<Str> = [
  "s", "ms", "msec", "msecs", "micros", "usec", "usecs", "ns", "nsec", "nsecs",
]

const openings = ascii_set("([|:,=-#")
const closings = ascii_set(")]|:,.=-#(")

// Tells "times in seconds" and "seconds | count" from "a few seconds" and "it was back in seconds".
fn is_heading(before: Str, word: Str, after: Str) -> Bool {
  if is_one_value(after) { return false }
  if before.ends_with("_") { return true }

  has_in = last_word(before) == "in"
  lead = if has_in { before.trim_end()[..before.trim_end().size - 2] } else { before }
  if subjects.has(last_word(lead)) { return true }
  if has_in and symbols.has(word) { return last_word(lead) != "not" }

  // Otherwise it has to be a phrase by itself.
  next = first_word(after)
  is_first = openings.has(lead.trim_end().bytes.last() else ':')
  is_last = closings.has(after.trim_start().get(0) else ':')
  is_first and (is_last or subjects.has(next) or count_words.has(next) or next == "distribution")
}

const before_value = ascii_set(" )]:=")

// In "duration (s): 60" the unit is that number's.
fn is_one_value(after: Str) -> Bool {
  var scanner = scan.new(after)
  scanner.skip_while(before_value)
  read_number(edit scanner) is not none and scanner.rest.is_blank()
}

fn last_word(text: Str) -> Text {
  trimmed = text.trim_end()
  trimmed[trimmed.trim_end_chars(letters).size..].lower_ascii()
}

fn first_word(text: Str) -> Text {
  trimmed = text.trim_start()
  trimmed[..trimmed.skip(0, letters)].lower_ascii()
}
