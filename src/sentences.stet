// Splits a line into sentences, so that a question or a denial only affects its own.

// The text at the offsets `start..end` of its line.
pub data Sentence { start: Size, end: Size, is_question: Bool }

const stops = ascii_set(".!?")

// The sentences cover the whole line. None ends inside "a.org" or "1.5".
pub fn split_sentences(line: Str) -> List<Sentence> {
  var sentences = List<Sentence>(), start = 0, end = 0
  while line[end..].find_in(stops) is some(offset) {
    end = line.skip(end + offset, stops)
    if line.get(end) is some('a'..='z' | '0'..='9') { continue }

    // In "cumulative (ok?)" only the aside is asked.
    is_question = line[end - 1] == '?' and line.get(end) is none | some(' ')
    sentences.push(Sentence { start, end, is_question })
    start = end
  }

  sentences + [Sentence { start, end: line.size, is_question: false }]
}
