// One or two capitals in brackets, as in "Alpha (US)" and "Count (M)", are usually a country and
// seldom a unit. So whatever decides a chart's unit reads the line without them: paragraphs.stet in
// finding the heading, and headings.stet in reading it. Everything else takes the line as written.
import ./words { ends_in_word, letters }

pub fn are_initials(word: Str) -> Bool {
  1 <= word.size <= 2 and word.bytes.all(letter => letter is 'A'..='Z') and word != "MS"
}

const closing_brackets = ascii_set(")]")

// Takes out each word of initials, with its brackets and the spaces before them.
pub fn without_initials(line: Str) -> Text {
  var kept = "", rest = line
  while rest.find_in(closing_brackets) is some(at) {
    kept.add(rest[..=at])
    rest = rest[at + 1..]
    end = size_before_initials(kept) else continue
    kept.truncate(end)
    if ends_in_word(kept) and rest.get(0) is some(next) and letters.has(next) { kept.push(' ') }
  }

  kept + rest
}

// `text` ends with a closing bracket.
fn size_before_initials(text: Str) -> Size? {
  inside = text[..text.size - 1].trim_end()
  before = inside.trim_end_chars(letters)
  if not are_initials(inside[before.size..]) { return none }

  opened = before.trim_end()
  (try (opened.strip_suffix("(") else opened.strip_suffix("["))).trim_end().size
}
