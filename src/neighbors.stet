// Finds the lines beside a chart that weren't read as part of it, but might be. Nothing tells
// "no reply 2" from "server 2", so the reader is left to judge.
import unicode
import ./excerpts { Excerpt }
import ./headings { may_mean_other_unit, mentions_other_unit, units_given }
import ./legends { speaks_of_scale }
import ./lines { Line }
import ./lookalikes { likeness }
import ./paragraphs { first_paragraph }
import ./spans { Label, shared_unit }
import ./times { Unit }
import ./words { has_digit, has_letter }

// The numbers of those lines, in no order. `assumed` is the unit that --unit gives.
pub fn find_doubts(
  excerpt: Excerpt,
  assumed: Unit?,
  is_scale_assumed: Bool,
  owned_scales: Set<Int>,
) -> List<Int> {
  var found = doubtful_rows(excerpt)
  if excerpt.unit is some(unit) {
    found += rival_headings(excerpt, unit)
  } else if assumed is some(unit) {
    found += doubtful_units(excerpt, unit)
  }

  if is_scale_assumed { found += doubtful_scales(excerpt, owned_scales) }
  found
}

// Finds the lines that may be, or stand for, more of the chart's rows.
fn doubtful_rows(excerpt: Excerpt) -> List<Int> {
  (above, chart, below) = (excerpt.above.lines, excerpt.lines, excerpt.below.lines)
  var found = chart.filter(line => line.is_ellipsis()).map(line => line.number)
  if not starts_at_zero(chart[0]) and nearest_doubt(above.reversed()) is some(number) {
    found.push(number)
  }

  if nearest_doubt(below) is some(number) { found.push(number) }
  if not chart[chart.size - 1].has_count() and below.first() is some(next) and may_be_label(next) {
    found.push(next.number)
  }

  found
}

// Where rows have no counts, one may be a few words and a percentage, or a bar and some words.
fn may_be_label(line: Line) -> Bool {
  line.kind is :prose
    and (not has_digit(line.text) or line.text.trim_end().ends_with("%"))
    and line.text.chars.any(symbol => unicode.is_letter(symbol))
    and (line.text.words().count() <= 3 or line.text.trim_start().starts_with("#"))
}

// For a chart that's read in the `assumed` unit, finds the lines that may have meant to give
// another.
fn doubtful_units(excerpt: Excerpt, assumed: Unit) -> List<Int> {
  if not needs_assumed_unit(excerpt.lines) { return [] }

  var found = excerpt.above.heading
    .filter(line => may_mean_other_unit(line, assumed))
    .map(line => line.number)
  if excerpt.above.lines.last_where(line => mentions_other_unit(line, assumed)) is some(line) {
    found.push(line.number)
  }

  // This is more than the footer. Lines that lead into the next chart give this one no unit, but
  // they still touch it, and a note does no harm.
  touching = first_paragraph(excerpt.below.lines)
  if touching.first_where(line => mentions_other_unit(line, assumed)) is some(line) {
    found.push(line.number)
  }

  found
}

// A row with no unit takes that of the other rows, unless they have none or don't agree.
fn needs_assumed_unit(chart: [Line]) -> Bool {
  labels = chart.filter_map(line => line.range().map(range => Label { line: line.number, range }))
  labels.any(label => label.range.unit() is none) and shared_unit(labels) is none
}

// For a chart that takes `unit` from its heading, finds the lines there that give another.
fn rival_headings(excerpt: Excerpt, unit: Unit) -> List<Int> {
  if not excerpt.lines.any(line => line.kind is :row(row) and row.range.unit() is none) {
    return []
  }

  excerpt.above.heading
    .filter(line => units_given(line).any(given => given != unit))
    .map(line => line.number)
}

// For a chart that's read by --scale, finds the lines that may have meant to give its own scale.
// `owned` has the numbers of those that were given to some chart.
fn doubtful_scales(excerpt: Excerpt, owned: Set<Int>) -> List<Int> {
  var found = List<Int>()
  for side in [excerpt.above.lines.reversed(), copy excerpt.below.lines] {
    nearest = side.first_where(line => not owned.has(line.number) and speaks_of_scale(line.text))
    if nearest is some(line) { found.push(line.number) }
  }

  found
}

// No row can come before such a row, so what's above it is a heading.
fn starts_at_zero(line: Line) -> Bool {
  :row(row) = line.kind else return false
  low = row.range.low else return true
  low.number.times(1) == 0
}

// The lines come nearest first. Past a blank line, it takes more than a number to raise a doubt.
fn nearest_doubt(lines: [Line]) -> Int? {
  at = try lines.find_where(line => has_text(line) or line.is_ellipsis())
  is_apart = lines[..at].any(line => line.kind is :blank)
  is_doubtful = match lines[at].kind {
    :row(_) | :broken_row | :bucket_entry | :stray => true
    :label | :ruled => not is_apart
    :prose => not is_apart and likeness(lines[at].text) == :doubtful
    :blank | :legend(_) => false
  }

  if is_doubtful { lines[at].number } else { none }
}

// A ruled line or a code fence has none.
fn has_text(line: Line) -> Bool {
  has_letter(line.text) or has_digit(line.text) or line.text.has('#')
}
