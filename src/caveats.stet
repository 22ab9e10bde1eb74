// Finds the words beside a chart which say that its rows aren't plain counts and linear bars.
import ./lines { Line }
import ./problems { Problem, Reason }
import ./sentences { split_sentences }
import ./words { ends_in_word }

const caveats: List<(Str, Reason)> = [
  ("cumulative", :cumulative),
  ("running total", :cumulative),
  ("cdf", :cumulative),
  ("log scale", :log_scale),
  ("log-scale", :log_scale),
  ("logarithmic", :log_scale),
  ("in thousands", :rounded_counts),
  ("(thousands", :rounded_counts),
  ("in millions", :rounded_counts),
  ("(millions", :rounded_counts),
  ("x1000", :rounded_counts),
]

const denials: List<Str> = ["non", "not", "not a"]
const gaps = ascii_set(" -")

// `around` is the lines that speak of the chart. Its bars don't matter if it prints every count.
pub fn find_caveat(around: [Line], needs_bars: Bool) -> Problem? {
  for line in around {
    statements = split_sentences(line.text)
      .filter(sentence => not sentence.is_question)
      .map(sentence => line.text[sentence.start..sentence.end].lower_ascii())
    for (phrase, reason) in caveats {
      if statements.any(text => states(text, phrase)) and (needs_bars or reason != :log_scale) {
        return Problem { line: line.number, reason }
      }
    }
  }

  none
}

// A line that would leave out a chart if it headed it.
pub data Title { line: Int, is_only_about_bars: Bool }

pub fn title_on(line: Line) -> Title? {
  if find_caveat([line], needs_bars: true) is none { return none }
  Title { line: line.number, is_only_about_bars: find_caveat([line], needs_bars: false) is none }
}

fn states(statement: Str, phrase: Str) -> Bool {
  (before, some(_)) = statement.cut_text(phrase) else return false
  lead = before.trim_end_chars(gaps)
  not lead.ends_with("n't") and not denials.any(denial => ends_with_word(lead, denial))
}

fn ends_with_word(text: Str, word: Str) -> Bool {
  text.strip_suffix(word) is some(rest) and not ends_in_word(rest)
}
