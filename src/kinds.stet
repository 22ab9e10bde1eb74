// Sorts the lines of a message into rows and the text around them.
import ./blocks { Block, find_blocks }
import ./legends { read_legend }
import ./lines { Kind, Line, Pasted, Transcript }
import ./lookalikes { kind_by_looks, starts_like_row }
import ./outlines { mark_outlined_charts }
import ./rows { Row, read_row }
import ./symbols { simplify }

// Returns one thread's lines and where its charts are. A line's kind is settled in three rounds,
// each of which sees more than the last, and nothing changes it afterward.
pub fn sort_lines(pasted: [Pasted], has_speaker: Bool) -> (List<Line>, List<Block>) {
  // First the line is read alone.
  lines = pasted.map(line => read_line(line.number, line.text))
  var transcript = Transcript { lines, has_speaker }

  // Then it's compared with the lines beside it. That makes charts, so it precedes the search.
  mark_outlined_charts(edit transcript)

  // Last come the stars, since only a whole chart shows whether they're bullets. It keeps its first
  // and last lines either way.
  blocks = find_blocks(transcript)
  for block in blocks {
    settle_bullets(edit transcript.lines[block.start..block.end])
  }

  (transcript.lines, blocks)
}

// Reads a line by itself.
pub fn read_line(number: Int, written: Str) -> Line {
  text = simplify(written)
  kind: Kind = if row_after_bullet(written, text) is some(row) {
    :row(row)
  } else if written.is_blank() {
    :blank
  } else {
    classify(text)
  }

  Line { number, written, text, kind }
}

// A star and a space may be a bullet if the row has a count or another bar. In `text`, which is
// simplified, every mark looks alike.
fn row_after_bullet(written: Str, text: Str) -> Row? {
  item = try text.trim_start().strip_prefix("# ")
  (margin, some(_)) = written.cut('*') else return none
  if not simplify(margin).is_blank() { return none }
  row = try read_row(item)
  if row.count is not none or row.marks > 0 { Row { ..row, has_bullet: true } } else { none }
}

// Stars are only bullets if every row of the chart has one. Otherwise they're read again as marks.
fn settle_bullets(edit chart: [Line]) {
  if not chart.any(line => line.kind is :row(row) and not row.has_bullet) { return }
  for edit line in chart {
    if line.kind is :row(row) and row.has_bullet { line.kind = classify(line.text) }
  }
}

// The text has to be simplified first. The first test that fits decides.
pub fn classify(text: Str) -> Kind {
  if read_row(text) is some(row) { return :row(row) }
  if not text.is_blank() and text.chars.all(symbol => may_rule(symbol)) { return :ruled }
  if starts_like_row(text) { return :broken_row }  // A scale on a row's line doesn't hide the row.
  if read_legend(text) is some(scale) { return :legend(scale) }
  kind_by_looks(text)
}

fn may_rule(symbol: Char) -> Bool {
  symbol is ' ' | '-' | '=' | '_' | '+' | '|' | ':' | '~' | '.' | '[' | ']' | '─'..='╿'
}
