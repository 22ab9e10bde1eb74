// Sorts the lines of a message into rows and the text around them.
import scan
import ./bars { Scale }
import ./legends { read_legend, speaks_of_scale }
import ./lookalikes { likeness }
import ./ranges { Range, read_range }
import ./rows { Row, Tally, read_leading_marks, read_row, read_tally }
import ./symbols { simplify }
import ./words { has_digit }

pub type Kind =
  | blank
  | ruled  // a line such as "+---+" or "..."
  | row(Row)
  | broken_row  // Taking this for prose could lose a chart's slowest requests.
  | bucket_entry  // one of two or more lines together such as "le=10 40"
  | stray  // After a row, this may be the rest of its bar, or one more row. Above, it's a heading.
  | label  // This may be a row with no count and an empty bar, or a remark such as "too slow".
  | legend(Scale)
  | prose

// `written` still has the signs that simplifying changes or blanks in `text`.
pub data Line { number: Int, written: Str, text: Text, kind: Kind }

// The lines of one speaker, or those that have none.
pub data Transcript { lines: List<Line>, has_speaker: Bool }

// Whether somebody's message parts the lines at these two positions. It never parts a speaker's
// own.
pub fn Transcript.is_interrupted(self, upper: Int, lower: Int) -> Bool {
  not @has_speaker and @lines[lower].number - @lines[upper].number > lower - upper
}

pub fn read_line(number: Int, written: Str) -> Line {
  text = simplify(written)
  kind: Kind = if row_after_bullet(written, text) is some(row) {
    :row(row)
  } else if written.is_blank() {
    :blank
  } else {
    classify(text)
  }

  Line { number, written, text, kind }
}

// A star and a space may be a bullet if the row has a count or another bar. In `text`, which is
// simplified, every mark looks alike.
fn row_after_bullet(written: Str, text: Str) -> Row? {
  item = try text.trim_start().strip_prefix("# ")
  (margin, some(_)) = written.cut('*') else return none
  if not simplify(margin).is_blank() { return none }
  row = try read_row(item)
  if row.count is not none or row.marks > 0 { Row { ..row, has_bullet: true } } else { none }
}

// Stars are only bullets if every row of the chart has one. Otherwise they're read again as marks.
pub fn settle_bullets(edit chart: [Line]) {
  if not chart.any(line => line.kind is :row(row) and not row.has_bullet) { return }
  for edit line in chart {
    if line.kind is :row(row) and row.has_bullet { line.kind = classify(line.text) }
  }
}

fn classify(text: Str) -> Kind {
  if read_row(text) is some(row) { return :row(row) }
  if not text.is_blank() and text.chars.all(symbol => may_rule(symbol)) { return :ruled }
  if starts_like_row(text) { return :broken_row }
  if read_legend(text) is some(scale) { return :legend(scale) }

  looks = likeness(text)
  if looks is :row | :chart or has_labeled_row(text) { return :broken_row }
  if has_labeled_bar(text) {
    // Above a chart, the one mark in "time | # requests" only names a column.
    return if text.count("#") == 1 and not has_digit(text) { :stray } else { :broken_row }
  }

  if looks == :last_row or (tally_in(text) is some(tally) and tally.marks > 0) { return :stray }
  if looks == :label { :label } else { :prose }
}

fn may_rule(symbol: Char) -> Bool {
  symbol is ' ' | '-' | '=' | '_' | '+' | '|' | ':' | '~' | '.' | '[' | ']' | '─'..='╿'
}

pub fn tally_in(text: Str) -> Tally? {
  var scanner = scan.new(text)
  read_tally(edit scanner, Tally {})
}

const before_count = ascii_set(" :([")

// A range, and then something that may be a bar or a count.
fn starts_like_row(text: Str) -> Bool {
  var scanner = scan.new(text)
  _ = read_leading_marks(edit scanner)
  if read_range(edit scanner) is none { return false }

  rest = text[scanner.offset()..]
  scanner.skip_while(before_count)
  if rest.starts_with("-") { return false }  // It's a date.
  rest.has('#') or rest.has('|') or rest.contains("==") or scanner.peek_byte() is some('0'..='9')
}

// A bar after something that isn't a range. Markdown, "#12", "#channel" and "C#" aren't bars.
fn has_labeled_bar(text: Str) -> Bool {
  start = text.find('#') else return false
  end = text.skip(start, "#")
  if text[..start].is_blank() or text[start - 1].is_letter() { return false }
  if text.get(end) is some(next) and (next.is_letter() or next.is_digit()) { return false }
  end - start > 1
    or (not speaks_of_scale(text) and not text.has('=') and tally_in(text[start..]) is not none)
}

// A row with a word in front of it.
fn has_labeled_row(text: Str) -> Bool {
  (_, some(after_word)) = text.trim().cut(' ') else return false
  read_row(after_word) is some(row) and row.count is not none
}

// Whether the line is worth a report even with no other row beside it.
pub fn Line.stands_alone(self) -> Bool {
  match @kind {
    :row(row) => row.marks > 0 or row.count is not none or @text.has('|')
    :broken_row => {
      starts_like_row(@text) or (@text.has('#') and has_digit(@text)) or likeness(@text) == :chart
    }
    :blank | :ruled | :bucket_entry | :stray | :label | :legend(_) | :prose => false
  }
}

// A row that can't be read may still begin with its range.
pub fn Line.range(self) -> Range? {
  match @kind {
    :row(row) => row.range
    :broken_row => leading_range(@text)
    :blank | :ruled | :bucket_entry | :stray | :label | :legend(_) | :prose => none
  }
}

pub fn leading_range(text: Str) -> Range? {
  var scanner = scan.new(text.trim_start().trim_prefix("# "))  // It may be a bullet before a bar.
  _ = read_leading_marks(edit scanner)
  read_range(edit scanner)
}

pub fn Line.leads_to(self, next: Line) -> Bool {
  @range() is some(range) and next.range() is some(later) and range.leads_to(later)
}

// Dots may stand for rows that were cut out.
pub fn Line.is_ellipsis(self) -> Bool { @kind is :ruled and @text.has('.') }

pub fn Line.has_count(self) -> Bool { @kind is :row(row) and row.count is not none }

pub fn lacks_counts(lines: [Line]) -> Bool {
  lines.any(line => line.kind is :row(row) and row.count is none)
}
