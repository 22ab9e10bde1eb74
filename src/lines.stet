// Sorts the lines of a message into rows and the text around them.
import scan
import ./bars { Scale }
import ./legends { read_legend, speaks_of_scale }
import ./lookalikes { ends_like_row, likeness }
import ./outlines { Bar, bar_after_number, has_range_and_count }
import ./prometheus { is_bucket_entry }
import ./ranges { Range, read_range }
import ./rows { Row, Tally, read_leading_marks, read_row, read_tally }
import ./symbols { simplify }
import ./words { has_digit }

pub type Kind =
  | blank
  | ruled  // a line such as "+---+" or "..."
  | row(Row)
  | broken_row  // Taking this for prose could lose a chart's slowest requests.
  | bucket_entry  // one of two or more lines together such as "le=10 40"
  | stray  // After a row, this may be the rest of its bar, or one more row. Above, it's a heading.
  | label  // This may be a row with no count and an empty bar, or a remark such as "too slow".
  | legend(Scale)
  | prose

fn Kind.is_unread(self) -> Bool { self is :broken_row | :stray | :label | :prose }

pub data Line {
  number: Int,
  text: Text,  // simplified
  kind: Kind,
  has_bullet: Bool = false,       // It's a row, whose first star wasn't taken for a mark.
  unread_bar: Bar = :missing,     // after a number, if the line isn't a row
  follows_message: Bool = false,  // It has no speaker, and somebody has just spoken.
}

pub fn read_line(number: Int, written: Str) -> Line {
  text = simplify(written)
  if row_after_bullet(written, text) is some(row) {
    return Line { number, text, kind: :row(row), has_bullet: true }
  }

  kind: Kind = if written.is_blank() { :blank } else { classify(text) }
  Line {
    number,
    text,
    kind,
    unread_bar: if kind.is_unread() { bar_after_number(written) } else { :missing },
  }
}

// A star and a space may be a bullet if the row has a count or another bar. In `text`, which is
// simplified, every mark looks alike.
fn row_after_bullet(written: Str, text: Str) -> Row? {
  item = try text.trim_start().strip_prefix("# ")
  (margin, some(_)) = written.cut('*') else return none
  if not simplify(margin).is_blank() { return none }
  row = try read_row(item)
  if row.count is not none or row.marks > 0 { row } else { none }
}

// Stars are only bullets if every row of the chart has one. Otherwise they're read again as marks.
pub fn settle_bullets(edit chart: [Line]) {
  if chart.all(line => line.has_bullet or line.kind is not :row(_)) { return }
  for edit line in chart {
    if line.has_bullet {
      line = Line { ..line, kind: classify(line.text), has_bullet: false }
    }
  }
}

// `lines` are those with no speaker, so any that are missing from them are somebody's.
pub fn mark_messages_between(edit lines: [Line]) {
  for at in 1..lines.size {
    lines[at].follows_message = lines[at].number > lines[at - 1].number + 1
  }
}

// One line that's somewhat like a row may be chat or a heading, but two together are a chart.
pub fn mark_row_pairs(edit lines: [Line]) {
  mark_pairs(
    edit lines,
    :bucket_entry,
    line => line.kind is not :row(_) and is_bucket_entry(line.text),
  )
  mark_pairs(edit lines, :broken_row, line => line.may_be_row())
  mark_barred_lines(edit lines)
  mark_pairs(
    edit lines,
    :broken_row,
    line => line.kind.is_unread() and has_range_and_count(line.text),
  )
}

fn mark_pairs(edit lines: [Line], kind: Kind, is_suspect: fn(Line) -> Bool) {
  suspects = lines.map(line => is_suspect(line))
  for at in 1..lines.size {
    if suspects[at - 1] and suspects[at] and not lines[at].follows_message {
      lines[at - 1].kind = kind
      lines[at].kind = kind
    }
  }
}

// Among lines that each have a bar, one that's sure vouches for the rest.
fn mark_barred_lines(edit lines: [Line]) {
  barred = lines.map(line => line.kind.is_unread() and line.unread_bar != :missing)
  var start = 0
  for end in 1..=lines.size {
    if barred[end - 1] and barred.get(end) == true and not lines[end].follows_message { continue }
    if end - start > 1 and lines[start..end].any(line => line.unread_bar == :sure) {
      for edit line in lines[start..end] { line.kind = :broken_row }
    }

    start = end
  }
}

// Whether it's like a row, or would be taken for one beside another such line.
pub fn Line.may_be_in_chart(self) -> Bool {
  match @kind {
    :row(_) | :broken_row | :bucket_entry | :stray | :label => true
    :prose => {
      @may_be_row() or is_bucket_entry(@text) or @unread_bar == :sure or has_range_and_count(@text)
    }
    :blank | :ruled | :legend(_) => false
  }
}

fn Line.may_be_row(self) -> Bool {
  if @kind is not :prose | :stray or not has_digit(@text) { return false }
  (@kind is :stray and @text.has('#')) or ends_like_row(@text)
}

fn classify(text: Str) -> Kind {
  if read_row(text) is some(row) { return :row(row) }
  if not text.is_blank() and text.chars.all(symbol => may_rule(symbol)) { return :ruled }
  if starts_like_row(text) { return :broken_row }
  if read_legend(text) is some(scale) { return :legend(scale) }

  looks = likeness(text)
  if looks is :row | :chart or has_labeled_row(text) { return :broken_row }
  if has_labeled_bar(text) {
    // Above a chart, the one mark in "time | # requests" only names a column.
    return if text.count("#") == 1 and not has_digit(text) { :stray } else { :broken_row }
  }

  if looks == :last_row or (tally_in(text) is some(tally) and tally.marks > 0) { return :stray }
  if looks == :label { :label } else { :prose }
}

fn may_rule(symbol: Char) -> Bool {
  symbol is ' ' | '-' | '=' | '_' | '+' | '|' | ':' | '~' | '.' | '[' | ']' | '─'..='╿'
}

pub fn tally_in(text: Str) -> Tally? {
  var scanner = scan.new(text)
  read_tally(edit scanner, Tally {})
}

const before_count = ascii_set(" :([")

// A range, and then something that may be a bar or a count.
fn starts_like_row(text: Str) -> Bool {
  var scanner = scan.new(text)
  _ = read_leading_marks(edit scanner)
  if read_range(edit scanner) is none { return false }

  rest = text[scanner.offset()..]
  scanner.skip_while(before_count)
  if rest.starts_with("-") { return false }  // It's a date.
  rest.has('#') or rest.has('|') or rest.contains("==") or scanner.peek_byte() is some('0'..='9')
}

// A bar after something that isn't a range. Markdown, "#12", "#channel" and "C#" aren't bars.
fn has_labeled_bar(text: Str) -> Bool {
  start = text.find('#') else return false
  end = text.skip(start, "#")
  if text[..start].is_blank() or text[start - 1].is_letter() { return false }
  if text.get(end) is some(next) and (next.is_letter() or next.is_digit()) { return false }
  end - start > 1
    or (not speaks_of_scale(text) and not text.has('=') and tally_in(text[start..]) is not none)
}

// A row with a word in front of it.
fn has_labeled_row(text: Str) -> Bool {
  (_, some(after_word)) = text.trim().cut(' ') else return false
  read_row(after_word) is some(row) and row.count is not none
}

// Whether the line is worth a report even with no other row beside it.
pub fn Line.stands_alone(self) -> Bool {
  match @kind {
    :row(row) => row.marks > 0 or row.count is not none or @text.has('|')
    :broken_row => {
      starts_like_row(@text) or (@text.has('#') and has_digit(@text)) or likeness(@text) == :chart
    }
    :blank | :ruled | :bucket_entry | :stray | :label | :legend(_) | :prose => false
  }
}

// A row that can't be read may still begin with its range.
pub fn Line.range(self) -> Range? {
  match @kind {
    :row(row) => row.range
    :broken_row => leading_range(@text)
    :blank | :ruled | :bucket_entry | :stray | :label | :legend(_) | :prose => none
  }
}

pub fn leading_range(text: Str) -> Range? {
  var scanner = scan.new(text.trim_start().trim_prefix("# "))  // It may be a bullet before a bar.
  _ = read_leading_marks(edit scanner)
  read_range(edit scanner)
}

pub fn Line.leads_to(self, next: Line) -> Bool {
  @range() is some(range) and next.range() is some(later) and range.leads_to(later)
}

// Dots may stand for rows that were cut out.
pub fn Line.is_ellipsis(self) -> Bool { @kind is :ruled and @text.has('.') }

pub fn Line.has_count(self) -> Bool { @kind is :row(row) and row.count is not none }

pub fn lacks_counts(lines: [Line]) -> Bool {
  lines.any(line => line.kind is :row(row) and row.count is none)
}
