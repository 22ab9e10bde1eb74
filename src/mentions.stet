// Finds the words of a line that may name a unit, and judges how surely each one does.
import scan
import ./initials { are_initials }
import ./numbers { read_number }
import ./rows { count_words }
import ./sentences { split_sentences }
import ./times { Unit, unit_named }
import ./words { ends_in_word, letters }

pub type Force =
  | given       // "latency (s)"
  | in_passing  // "a few seconds"
  | possible    // "latency(s)", which may be a plural, or "Alpha (US)"

pub data Mention { unit: Unit, force: Force }

// How likely a unit's name is to mean the unit, where nothing around it says so.
type Clarity = plain | fair | ambiguous

// A symbol is no figure of speech: compare "in ms" with "in seconds".
table Spelling     | clarity: Clarity | is_symbol: Bool {
  plain_symbol     | :plain           | true
  plain_word       | :plain           | false
  fair_symbol      | :fair            | true
  fair_word        | :fair            | false
  ambiguous_symbol | :ambiguous       | true
  ambiguous_word   | :ambiguous       | false
}

fn spelling_of(name: Str) -> Spelling {
  if name is "Ms" | "MS" { return :ambiguous_word }
  match name.lower_ascii() {
    "ms" | "msec" | "msecs" | "micros" | "usec" | "usecs" | "nsec" | "nsecs" => :plain_symbol
    "secs" | "seconds" | "millis" | "milliseconds" | "nanos" | "nanoseconds" => :plain_word
    "microsec" | "microsecs" | "microseconds" => :plain_word
    "ns" => :fair_symbol
    "s" => :ambiguous_symbol
    "h" | "m" | "min" | "second" | "us" => :ambiguous_word
    else => :fair_word
  }
}

// A word, with the text on each side of it.
data Word { before: Str, text: Str, after: Str }

// The line has to be simplified first.
pub fn mentions(line: Str) -> List<Mention> {
  sentences = split_sentences(line)
  var found = List<Mention>(), scanner = scan.new(line)
  loop {
    _ = scanner.eat_until_one_of(letters)
    start = scanner.offset()
    scanner.skip_while(letters)
    end = scanner.offset()
    if start == end { return found }

    word = Word { before: line[..start], text: line[start..end], after: line[end..] }
    unit = word.unit() else continue
    is_asked = sentences[sentences.partition_point(each => each.end <= start)].is_question
    if word.force(is_asked) is some(force) { found.push(Mention { unit, force }) }
  }
}

// Even "(M)" is worth a note, though elsewhere a capital M is millions.
fn Word.unit(self) -> Unit? {
  if @is_bracketed() { unit_named(@text.lower_ascii()) } else { unit_named(@text) }
}

// The first rule that fits decides. It returns none for a word that only looks like a unit.
fn Word.force(self, is_asked: Bool) -> Force? {
  if @is_bracketed() {
    return if are_initials(@text) or @may_be_plural() { :possible } else { @sure_force(is_asked) }
  }

  if @belongs_to_neighbor() { return none }

  clarity = spelling_of(@text).clarity
  if clarity == :plain or @is_set_off() { return @sure_force(is_asked) }
  if clarity == :fair or @names_column() { return :possible }

  // An ambiguous name, as in "send us" and "Bob's", has to stand where a heading's unit would.
  if (Word { ..self, before: @before.trim_suffix("/") }).is_in_heading() { :possible } else { none }
}

// The force of a word that surely names its unit.
fn Word.sure_force(self, is_asked: Bool) -> Force {
  if not is_asked and @is_in_heading() { :given } else { :in_passing }
}

fn Word.is_bracketed(self) -> Bool {
  @before.trim_end().bytes.last() is some('(' | '[')
    and @after.trim_start().get(0) is some(')' | ']')
}

// As in "server(s)".
fn Word.may_be_plural(self) -> Bool {
  @text == "s" and @after.starts_with(")") and ends_in_word(@before.strip_suffix("(") else "")
}

// It's a number's unit, as in "every 5 seconds", or the start of a name, as in "us-east".
fn Word.belongs_to_neighbor(self) -> Bool {
  @before.trim_end().bytes.last() is some('0'..='9') or @after.get(0) is some('-' | '0'..='9')
}

// As in "time in us", "latency_us" and bpftrace's "@us", whose sign is simplified to a mark.
fn Word.is_set_off(self) -> Bool {
  @is_lower_case() and (@before.ends_with(" in ") or @before.ends_with("_") or @before == "#")
}

fn Word.is_lower_case(self) -> Bool { @text.bytes.all(letter => letter is 'a'..='z') }

const dividers = ascii_set(" |:")

// As in "elapsed us | count".
fn Word.names_column(self) -> Bool {
  @before.ends_with(" ") and count_words.has(first_word(@after.trim_start_chars(dividers)))
}

// What a heading says that the unit is of.
const subjects: List<Str> = [
  "all", "are", "buckets", "delay", "duration", "durations", "histogram", "lag", "latencies",
  "latency", "mine", "ping", "range", "ranges", "rtt", "time", "times", "timings", "unit", "units",
  "values",
]

const openings = ascii_set("([|:,=-#")
const closings = ascii_set(")]|:,.=-#(")

// Tells "times in seconds" and "seconds | count" from "a few seconds" and "it was back in seconds".
fn Word.is_in_heading(self) -> Bool {
  if is_one_value(@after) { return false }
  if @before.ends_with("_") { return true }

  has_in = last_word(@before) == "in"
  lead = if has_in { @before.trim_end()[..@before.trim_end().size - 2] } else { @before }
  if subjects.has(last_word(lead)) { return true }
  if has_in and @is_lower_case() and spelling_of(@text).is_symbol {
    return last_word(lead) != "not"
  }

  // Otherwise it has to be a phrase by itself.
  next = first_word(@after)
  is_first = openings.has(lead.trim_end().bytes.last() else ':')
  is_last = closings.has(@after.trim_start().get(0) else ':')
  is_first and (is_last or subjects.has(next) or count_words.has(next) or next == "distribution")
}

const before_value = ascii_set(" )]:=")

// In "duration (s): 60" the unit is that number's.
fn is_one_value(after: Str) -> Bool {
  var scanner = scan.new(after)
  scanner.skip_while(before_value)
  read_number(edit scanner) is not none and scanner.rest.is_blank()
}

fn last_word(text: Str) -> Text {
  trimmed = text.trim_end()
  trimmed[trimmed.trim_end_chars(letters).size..].lower_ascii()
}

fn first_word(text: Str) -> Text {
  trimmed = text.trim_start()
  trimmed[..trimmed.skip(0, letters)].lower_ascii()
}
