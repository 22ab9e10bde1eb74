// Finds the words beside a chart which say that its rows aren't plain counts and linear bars.
import ./lines { Line }
import ./problems { Problem, Reason }

const caveats: List<(Str, Reason)> = [
  ("cumulative", :cumulative),
  ("running total", :cumulative),
  ("cdf", :cumulative),
  ("log scale", :log_scale),
  ("log-scale", :log_scale),
  ("logarithmic", :log_scale),
  ("in thousands", :rounded_counts),
  ("(thousands", :rounded_counts),
  ("in millions", :rounded_counts),
  ("(millions", :rounded_counts),
  ("x1000", :rounded_counts),
]

const denials: List<Str> = ["non", "not", "not a", "n't"]
const gaps = ascii_set(" -")

// `around` is the lines that speak of the chart. Its bars don't matter if it prints every count.
pub fn find_caveat(around: [Line], needs_bars: Bool) -> Problem? {
  for line in around {
    text = line.text.lower_ascii()
    for (phrase, reason) in caveats {
      if states(text, phrase) and (needs_bars or reason != :log_scale) {
        return Problem { line: line.number, reason }
      }
    }
  }

  none
}

fn states(text: Str, phrase: Str) -> Bool {
  (before, some(after)) = text.cut_text(phrase) else return false
  is_denied = denials.any(denial => before.trim_end_chars(gaps).ends_with(denial))
  not is_denied and not after.trim_end().ends_with("?")
}
