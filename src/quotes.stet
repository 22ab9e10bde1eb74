// Takes the "> " off the lines of a quoted reply.
import ./speakers { Pasted }

// A row may itself begin with "> 500ms", so a ">" only quotes if a line beside it is quoted as
// deep.
pub fn unquote(lines: [Pasted]) -> List<Pasted> {
  ends = lines.map(line => quote_ends(line.text))
  List.filled_by(lines.size, at => {
    beside = max(ends.get(at - 1)?.size else 0, ends.get(at + 1)?.size else 0)
    depth = min(ends[at].size, beside)
    start = if depth == 0 { 0 } else { ends[at][depth - 1] }
    Pasted { number: lines[at].number, text: lines[at].text[start..] }
  })
}

// The offset after each ">" that may be a quotation mark.
fn quote_ends(text: Str) -> List<Int> {
  var ends = List<Int>(), at = text.skip(0, " ")
  while text.get(at) == '>' and text.get(at + 1) is none | some(' ' | '>') {
    ends.push(at + 1)
    at = text.skip(at + 1, " ")
  }

  ends
}
