// Turns the rows of one chart into buckets, and checks its bars against its counts.
import ./bars { Requests, Sample, Scale, Verdict, infer_scale }
import ./buckets { Bucket, Count, Span }
import ./ladders { fill_lower_ends }
import ./problems { Problem, Reason }
import ./rows { Row }
import ./spans { Label }
import ./times { Unit }

// A scale that the message states.
pub data Legend { line: Int, scale: Scale }

pub data NumberedRow { line: Int, row: Row }

// A chart as it was found, with what the lines around it say.
pub data Draft { rows: List<NumberedRow>, unit: Unit? = none, legends: List<Legend> = [] }

// What to assume of a chart that doesn't say.
pub data Fallbacks { unit: Unit? = none, scale: Scale? = none }

// Where the scale that a chart's bars were read by came from.
pub type Basis = legend(line: Int) | printed_counts | fallback

pub type Counted { pub readonly printed: Requests?, pub readonly bucket: Bucket }
  // A printed count outranks the bar.
  claim if @printed is some(count) { @bucket.count.least == count and @bucket.count.most == count }

pub data Disagreement { line: Int, sample: Sample, verdict: Verdict }

pub data Chart { rows: List<Counted>, basis: Basis, disagreements: List<Disagreement> }

data Entry { line: Int, span: Span, marks: Size, printed: Requests? }

pub fn read_chart(draft: Draft, fallbacks: Fallbacks) -> Chart {
  entries = read_entries(draft, fallbacks.unit)

  // Bars of dots or dashes look like padding, and mustn't be counted as empty.
  if entries.all(entry => entry.marks == 0)
      and entries.first_where(entry => entry.printed is none) is some(uncounted) {
    fail Problem { line: uncounted.line, reason: :no_bars }
  }

  (scale, basis) = choose_scale(entries, draft.legends, fallbacks.scale)
  Chart {
    rows: entries.map(entry => count(entry, scale)),
    basis,
    disagreements: entries.filter_map(entry => disagreement(entry, scale)),
  }
}

pub fn Chart.buckets(self) -> List<Bucket> { @rows.map(row => row.bucket) }

fn read_entries(draft: Draft, fallback_unit: Unit?) -> List<Entry> {
  filled = fill_lower_ends(draft.rows.map(numbered => numbered.row))
  labels =
    List.filled_by(filled.size, at => Label { line: draft.rows[at].line, range: filled[at].range })
  resolved = spans.resolve(labels, draft.unit else spans.shared_unit(labels) else fallback_unit)

  var entries = List<Entry>()
  for at, numbered in draft.rows {
    NumberedRow { line, row } = numbered
    var printed: Requests? = none
    if row.count is some(number) {
      printed = number.times(1) else fail Problem { line, reason: :count_too_large }
    }

    entries.push(Entry { line, span: resolved[at], marks: row.marks, printed })
  }

  entries
}

// The chart's own word comes first, then what its printed counts show, and the fallback last.
fn choose_scale(entries: [Entry], legends: [Legend], fallback: Scale?) -> (Scale, Basis) {
  if legends.first() is some(first) and legends.all(legend => legend.scale == first.scale) {
    return (first.scale, :legend(first.line))
  }

  samples = entries.filter_map(entry => entry.sample())
  inferred = infer_scale(samples)
  uncounted =
    entries.first_where(entry => entry.printed is none) else return (inferred, :printed_counts)

  // An inferred scale may stand in for a count only if nothing in the chart speaks against it.
  if not legends.is_empty() { fail Problem { line: uncounted.line, reason: :two_scales } }
  if inferred.high is not none and samples.all(sample => inferred.judge(sample) == :agrees) {
    return (inferred, :printed_counts)
  }

  (fallback else fail Problem { line: uncounted.line, reason: :no_scale }, :fallback)
}

fn Entry.sample(self) -> Sample? { Sample { marks: @marks, count: try @printed } }

fn count(entry: Entry, scale: Scale) -> Counted {
  claim if entry.printed is not none { succeeds }
  claim if succeeds {
    result.printed == entry.printed and result.bucket.span == entry.span
  }

  if entry.printed is some(printed) {
    return Counted { printed, bucket: Bucket { span: entry.span, count: Count.exactly(printed) } }
  }

  possible = scale.possible_counts(entry.marks) catch failure {
    reason: Reason = match failure {
      :no_upper_bound => :no_scale
      :no_whole_count => :no_whole_count
      :too_large => :count_too_large
    }

    fail Problem { line: entry.line, reason }
  }

  Counted { printed: none, bucket: Bucket { span: entry.span, count: possible } }
}

fn disagreement(entry: Entry, scale: Scale) -> Disagreement? {
  sample = try entry.sample()
  verdict = scale.judge(sample)
  if verdict == :agrees { none } else { Disagreement { line: entry.line, sample, verdict } }
}
