// Ways for a test to read a paste. A semicolon in one ends a line.
import ../bars { Rate, Scale }
import ../buckets { Bucket, total }
import ../charts { Fallbacks }
import ../messages { Finding, Outcome, read_message }

pub fn read_paste(message: Str, fallbacks: Fallbacks = Fallbacks {}) -> List<Finding> {
  read_message(message.replace(";", "\n"), none, fallbacks)
}

// Returns each chart's total, or its problem.
pub fn outcomes(message: Str) -> Text {
  read_paste(message).map(finding => describe(finding.outcome)).join(", ")
}

pub fn describe(outcome: Outcome) -> Text {
  match outcome {
    :read(chart) => {
      count = total(chart.buckets())
      if count.is_exact() { "{count.least}" } else { "{count.least}-{count.most}" }
    }
    :left_out(problem) => "{problem.reason.name} on {problem.line}"
    :skipped => "skipped"
  }
}

// The lines that are pointed out, with both --unit and --scale given.
pub fn doubts(message: Str) -> List<Int> {
  fallbacks = Fallbacks { unit: :ms, scale: Scale.exactly(Rate { requests: 3, marks: 1 }) }
  read_paste(message, fallbacks).flat_map(finding => finding.doubtful_lines)
}

// Returns the rows of each chart, or none for one that's left out.
pub fn charts_in(message: Str) -> List<List<Bucket>?> {
  read_paste(message, Fallbacks { unit: :ns })
    .map(finding => finding.chart().map(chart => chart.buckets()))
}

// Whether the line is in a chart that's left out, or is pointed out.
pub fn is_reported(message: Str, number: Int) -> Bool {
  read_paste(message).any(finding => {
    finding.doubtful_lines.has(number)
      or (finding.chart() is none and finding.first_line <= number <= finding.last_line)
  })
}
