// Takes the "> " off the lines of a quoted reply.
import ./lines { Pasted, leading_range }
import ./ranges { Range, rows_meet }
import ./symbols { simplify }

// A row may itself begin with "> 500ms", so a ">" only quotes if a line beside it is quoted as
// deep. Rows that meet are beside each other even with blank lines between them.
pub fn unquote(lines: [Pasted]) -> List<Pasted> {
  ends = lines.map(line => quote_ends(line.text))
  var depths = List.filled(lines.size, 0), previous: Int? = none
  for at, line in lines {
    if line.text.is_blank() { continue }
    if previous is some(above) {
      depth = min(ends[above].size, ends[at].size)
      if depth > 0 and (above == at - 1 or meet_either_way(lines[above].text, line.text)) {
        depths[above] = max(depths[above], depth)
        depths[at] = depth
      }
    }

    previous = at
  }

  List.filled_by(lines.size, at => {
    Pasted { number: lines[at].number, text: past_quotes(lines[at].text, ends[at][..depths[at]]) }
  })
}

fn meet_either_way(text: Str, next: Str) -> Bool {
  ranges_past_quotes(text, next) is some((upper, lower))
    and rows_meet(upper, lower, may_fall: () => true)
}

// The ranges that two lines begin with, once the quotation marks that they share are off.
pub fn ranges_past_quotes(text: Str, next: Str) -> (Range, Range)? {
  (ends, next_ends) = (quote_ends(text), quote_ends(next))
  upper = past_quotes(text, ends.first_items(next_ends.size))
  lower = past_quotes(next, next_ends.first_items(ends.size))
  (try leading_range(simplify(upper)), try leading_range(simplify(lower)))
}

fn past_quotes(text: Str, ends: [Int]) -> Str { text[(ends.last() else 0)..] }

// The offset after each ">" that may be a quotation mark.
fn quote_ends(text: Str) -> List<Int> {
  var ends = List<Int>(), at = text.skip(0, " ")
  while text.get(at) == '>' and text.get(at + 1) is none | some(' ' | '>') {
    ends.push(at + 1)
    at = text.skip(at + 1, " ")
  }

  ends
}
