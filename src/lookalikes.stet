// Judges how much one line that can't be read as a row looks like one. What it takes two lines to
// show is in outlines.stet.
import scan { Scanner }
import unicode
import ./figures { eat_loose_range, read_loose_figure }
import ./legends { speaks_of_scale }
import ./lines { Kind, Line }
import ./ranges { read_range }
import ./rows { count_words, read_leading_marks, read_row, tally_in }
import ./words { has_digit, is_in_word }

// The kind of a line that isn't a row, a ruled line or a scale. It has to be simplified first.
pub fn kind_by_looks(text: Str) -> Kind {
  looks = likeness(text)
  if looks is :row | :chart or has_labeled_row(text) { return :broken_row }
  if has_labeled_bar(text) {
    // Above a chart, the one mark in "time | # requests" only names a column.
    return if text.count("#") == 1 and not has_digit(text) { :stray } else { :broken_row }
  }

  if looks == :last_row or (tally_in(text) is some(tally) and tally.marks > 0) { return :stray }
  if looks == :label { :label } else { :prose }
}

// Whether the line is worth a report even with no other row beside it.
pub fn stands_alone(line: Line) -> Bool {
  match line.kind {
    :row(row) => row.marks > 0 or row.count is not none or line.text.has('|')
    :broken_row => {
      starts_like_row(line.text)
        or (line.text.has('#') and has_digit(line.text))
        or likeness(line.text) == :chart
    }
    :blank | :ruled | :bucket_entry | :stray | :label | :legend(_) | :prose => false
  }
}

const before_count = ascii_set(" :([")

// A range, and then something that may be a bar or a count.
pub fn starts_like_row(text: Str) -> Bool {
  var scanner = scan.new(text)
  _ = read_leading_marks(edit scanner)
  if read_range(edit scanner) is none { return false }

  rest = text[scanner.offset()..]
  scanner.skip_while(before_count)
  if rest.starts_with("-") { return false }  // It's a date.
  rest.has('#') or rest.has('|') or rest.contains("==") or scanner.peek_byte() is some('0'..='9')
}

// A bar after something that isn't a range. Markdown, "#12", "#channel" and "C#" aren't bars.
fn has_labeled_bar(text: Str) -> Bool {
  start = text.find('#') else return false
  end = text.skip(start, "#")
  if text[..start].is_blank() or text[start - 1].is_letter() { return false }
  if text.get(end) is some(next) and (next.is_letter() or next.is_digit()) { return false }
  end - start > 1
    or (not speaks_of_scale(text) and not text.has('=') and tally_in(text[start..]) is not none)
}

// A row with a word in front of it.
fn has_labeled_row(text: Str) -> Bool {
  (_, some(after_word)) = text.trim().cut(' ') else return false
  read_row(after_word) is some(row) and row.count is not none
}

pub type Likeness =
  | chat
  | doubtful  // It's read as chat, but its words may be a label and its number a count.
  | label     // It's a row if it comes after one that has no count. Otherwise it's a remark.
  | last_row  // It's a row if it comes after one. Anywhere else it may be a heading.
  | row       // It's a row if it touches one.
  | chart     // It's worth a report even by itself.

type Piece =
  | range
  | time
  | speed_word
  | summary_word
  | filler
  | other_word
  | count
  | figure  // a date, a time of day or a percentage
  | bar     // of any marks, such as "+++" or "ooo"
  | divider

// A label that has no time in it needs one of these.
const speed_words: List<Str> = [
  "above", "below", "beyond", "bigger", "exceeded", "fast", "faster", "greater", "higher", "inf",
  "infinity", "larger", "less", "longer", "lower", "more", "other", "others", "outliers", "over",
  "overflow", "quicker", "remaining", "rest", "shorter", "slow", "slower", "timed", "timeout",
  "timeouts", "under", "underflow", "worse",
]

const fillers: List<Str> = [
  "all", "and", "anything", "at", "between", "everything", "from", "least", "or", "out", "than",
  "that", "the", "to", "too", "up", "very",
]

// Tools print these beside a chart, and they describe requests that its rows already count.
const summary_words: List<Str> = [
  "average", "avg", "max", "maximum", "mean", "median", "min", "minimum", "stddev", "sum", "total",
  "totals",
]

// This goes by what the line is made of, so that it doesn't depend on knowing each way to word a
// label. The line has to be simplified first.
pub fn likeness(line: Str) -> Likeness {
  pieces = split(line)
  if pieces == [:count] { return :last_row }  // It may have been wrapped off the row above.
  if pieces.first_where(piece => piece is not :divider | :bar) == :summary_word {
    if not goes_beyond(line, pieces) { return :chat }
    return if is_table_row(pieces) { :last_row } else { :doubtful }
  }

  has_range = pieces.has(:range)
  has_count = pieces.has(:count)

  // A row may name its range, as in "0-10ms (cached) ++++".
  allowed_words = if pieces.first() == :range { 1 } else { 0 }
  other_words = pieces.count(piece => piece == :other_word)
  if not pieces.any(piece => piece.is_label()) or other_words > allowed_words {
    if is_table_row(pieces) { return :last_row }
    return if has_count or has_range { :doubtful } else { :chat }
  }

  has_bar = has_bar_after_label(pieces)
  has_divider = pieces.has(:divider)
  if has_range and (has_bar or has_count) { return :chart }
  if has_count and (has_bar or has_divider) { return :chart }
  if other_words > 0 { return :doubtful }
  if has_range or has_count or has_bar or has_divider { return :row }
  if pieces.has(:bar) { :last_row } else { :label }
}

// Whether the line ends with a range and its count, whatever comes before them.
pub fn ends_like_row(line: Str) -> Bool {
  pieces = split(line)
  range = pieces.find_last_where(piece => piece == :range) else return false
  pieces[range..].has(:count) and not pieces[range..].has(:other_word)
}

// "> max", "p99+" and "max exceeded" aren't summaries. They may label the slowest requests.
fn goes_beyond(line: Str, pieces: [Piece]) -> Bool {
  label = line.trim_start_chars(margin)
  label.starts_with(">")
    or label.cut(' ').0.ends_with("+")
    or pieces[..pieces.find(:count) else pieces.size].has(:speed_word)
}

const margin = ascii_set(" |#")

// In "## 24h" and "=== 24h ===" the signs may only set off a heading.
fn has_bar_after_label(pieces: [Piece]) -> Bool { pieces.has(:bar) and pieces.first() != :bar }

fn Piece.is_label(self) -> Bool { self is :range | :time | :speed_word }

// A label of any words, and a cell beside it that has a count or is empty.
fn is_table_row(pieces: [Piece]) -> Bool {
  label = pieces.find_where(piece => piece != :divider) else return false
  cells = pieces[label + (pieces[label..].find(:divider) else return false)..]
  cells.all(piece => piece == :divider) or (cells.has(:count) and not cells.has(:other_word))
}

const punctuation = ascii_set(" .,:;!?'\"()]-_/")

fn split(line: Str) -> List<Piece> {
  var pieces = List<Piece>(), scanner = scan.new(line), is_past_label = false
  while not scanner.is_at_end() {
    piece = read_piece(edit scanner, is_past_label) else continue
    if piece.is_label() or piece == :divider { is_past_label = true }
    pieces.push(piece)
  }

  pieces
}

// Reads at least one character, and returns none if what it read tells nothing.
fn read_piece(edit scanner: Scanner, is_past_label: Bool) -> Piece? {
  if not scanner.eat_while(punctuation).is_empty() { return none }
  if scanner.eat("|") { return :divider }
  if eat_loose_range(edit scanner) { return :range }
  match read_loose_figure(edit scanner) {
    some(:time) => return :time
    some(:count) => return :count
    some(:other) => return :figure
    none => {}
  }

  word = scanner.eat_chars_while(symbol => is_in_word(symbol))
  if not word.is_empty() { return word_piece(word.lower_ascii(), is_past_label) }
  if scanner.eat("(") or scanner.eat("[") { return none }

  // Any other signs may be a bar, unless they lead into a word, as in "+Inf" and "#channel".
  _ = scanner.eat_chars_while(symbol => may_be_mark(symbol))
  if scanner.peek() is some(next) and unicode.is_letter(next) { none } else { :bar }
}

fn may_be_mark(symbol: Char) -> Bool {
  not is_in_word(symbol) and symbol is not ' ' | '|' | '[' | '('
}

// "over 24h: 12 requests" may be a row, but "12 requests over 24h" is a heading.
fn word_piece(word: Str, is_past_label: Bool) -> Piece {
  if speed_words.has(word) { return :speed_word }
  if summary_words.has(word) or is_percentile(word) { return :summary_word }
  if word.size > 1 and word.bytes.all(letter => letter == word[0]) { return :bar }
  if word.size == 1 or fillers.has(word) or (is_past_label and count_words.has(word)) {
    :filler
  } else {
    :other_word
  }
}

fn is_percentile(word: Str) -> Bool { word.strip_prefix("p")?.to_int() is not none }
