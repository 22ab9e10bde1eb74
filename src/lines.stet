// The lines of a message, and the kinds that they come in. kinds.stet decides which each one is.
import scan
import ./bars { Scale }
import ./ranges { Range, read_range }
import ./rows { Row, read_leading_marks }

pub type Kind =
  | blank
  | ruled  // a line such as "+---+" or "..."
  | row(Row)
  | broken_row  // Taking this for prose could lose a chart's slowest requests.
  | bucket_entry  // one of two or more lines together such as "le=10 40"
  | stray  // After a row, this may be the rest of its bar, or one more row. Above, it's a heading.
  | label  // This may be a row with no count and an empty bar, or a remark such as "too slow".
  | legend(Scale)
  | prose

pub data Pasted { number: Int, text: Str }

// `written` still has the signs that simplifying changes or blanks in `text`.
pub data Line { number: Int, written: Str, text: Text, kind: Kind }

// The lines of one speaker, or those that have none.
pub data Transcript { lines: List<Line>, has_speaker: Bool }

// Whether somebody's message parts the lines at these positions. A speaker's own are never parted.
pub fn Transcript.is_interrupted(self, upper: Int, lower: Int) -> Bool {
  not @has_speaker and @lines[lower].number - @lines[upper].number > lower - upper
}

// A row that can't be read may still begin with its range.
pub fn Line.range(self) -> Range? {
  match @kind {
    :row(row) => row.range
    :broken_row => leading_range(@text)
    :blank | :ruled | :bucket_entry | :stray | :label | :legend(_) | :prose => none
  }
}

pub fn leading_range(text: Str) -> Range? {
  var scanner = scan.new(text.trim_start().trim_prefix("# "))  // It may be a bullet before a bar.
  _ = read_leading_marks(edit scanner)
  read_range(edit scanner)
}

// Dots may stand for rows that were cut out.
pub fn Line.is_ellipsis(self) -> Bool { @kind is :ruled and @text.has('.') }

pub fn Line.has_count(self) -> Bool { @kind is :row(row) and row.count is not none }

pub fn lacks_counts(lines: [Line]) -> Bool {
  lines.any(line => line.kind is :row(row) and row.count is none)
}
