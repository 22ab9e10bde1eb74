// One row of a chart: a range of times, with a bar, a count, both or neither.
import scan { Scanner }
import ./numbers { Number, read_number }
import ./ranges { Range, read_range }
import ./words { eat_any }

// `dots` are those that the bar ends in, or that stand in the place of an empty one. A bullet
// is a star before the row that isn't among its marks.
pub data Row { range: Range, marks: Size, dots: Size, count: Number?, has_bullet: Bool = false }

// What stands beside a range.
pub data Tally { marks: Size = 0, dots: Size = 0, count: Number? = none }

const margin = ascii_set(" |")
const punctuation = ascii_set(" |:;=()[]_")

pub const count_words: List<Str> = [
  "n", "x", "count", "requests", "request", "reqs", "req", "samples", "sample", "hits", "hit",
]

// The line has to be simplified first. Every part of it has to be understood, or it isn't a row.
pub fn read_row(line: Str) -> Row? {
  if line.contains("==") { return none }  // It's a bar of another kind, and not an empty one.

  var scanner = scan.new(line)
  var leading = Tally { marks: read_leading_marks(edit scanner) }
  if leading.marks > 0 and scanner.eat("...") {
    leading.dots = ellipsis_dots
    scanner.skip_while(margin)
  }

  range = try read_range(edit scanner)
  Tally { marks, dots, count } = try read_tally(edit scanner, leading)
  Row { range, marks, dots, count: count else read_remarked_count(edit scanner) }
}

const ellipsis_dots = 3

// Nothing says how long such a bar was, unless its dots are only padding.
pub fn Row.may_be_cut_short(self) -> Bool {
  @count is none and @marks > 0 and @dots == ellipsis_dots
}

pub fn Row.is_padded(self) -> Bool { @dots != 0 and @dots != ellipsis_dots }

// A remark that's only a count, as in "<- 52 requests", may be the row's.
fn read_remarked_count(edit scanner: Scanner) -> Number? {
  remark = try read_tally(edit scanner, Tally {})
  if remark.marks == 0 { remark.count } else { none }
}

// Some charts put the bar before the range.
pub fn read_leading_marks(edit scanner: Scanner) -> Size {
  scanner.skip_while(margin)
  _ = scanner.eat("- ")  // The rows may be items in a list.
  marks = scanner.eat_while("#").size
  scanner.skip_while(margin)
  marks
}

// Reads to the end of the line, or to a remark after "<-". There may be one bar and one count, in
// either order, and any percentages, which are ignored.
pub fn read_tally(edit scanner: Scanner, take so_far: Tally) -> Tally? {
  var tally = so_far
  loop {
    scanner.skip_while(punctuation)
    if scanner.is_at_end() or scanner.eat("<-") { return tally }
    if tally.marks == 0 { tally.dots = max(tally.dots, dots_ahead(scanner)) }

    marks = scanner.eat_while("#").size
    if marks > 0 {
      if tally.marks > 0 { return none }
      tally.marks = marks
      tally.dots = dots_ahead(scanner)
    } else if read_number(edit scanner) is some(number) {
      if eat_any(edit scanner, ["%"]) { continue }
      if tally.count is not none or number.places > 0 { return none }
      tally.count = number
    } else if not eat_any(edit scanner, count_words) and not eat_padding(edit scanner) {
      return none
    }
  }
}

pub fn tally_in(text: Str) -> Tally? {
  var scanner = scan.new(text)
  read_tally(edit scanner, Tally {})
}

fn dots_ahead(scanner: Scanner) -> Size { scanner.rest.trim_start_chars(punctuation).skip(0, ".") }

const padding = ascii_set(".,-")

// These may fill out a bar or separate columns, but just before a digit they're part of a number.
fn eat_padding(edit scanner: Scanner) -> Bool {
  not scanner.eat_while(padding).is_empty() and scanner.peek_byte() is not some('0'..='9')
}
