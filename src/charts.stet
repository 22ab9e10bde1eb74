// Turns the rows of one chart into buckets, and checks its bars against its counts.
import ./bars { Fit, Rate, Requests, Sample, Scale, draws, infer_scale }
import ./buckets { Bucket, Count, Span }
import ./ladders { fill_lower_ends }
import ./problems { Problem, Reason }
import ./rows { Row }
import ./spans { Label }
import ./times { Unit }

// A scale that the message states.
pub data Legend { line: Int, scale: Scale }

pub data NumberedRow { line: Int, row: Row }

// A chart as it was found, with what the lines around it say.
pub data Draft { rows: List<NumberedRow>, unit: Unit? = none, legends: List<Legend> = [] }

// What to assume of a chart that doesn't say.
pub data Fallbacks { unit: Unit? = none, scale: Scale? = none }

// Where the scale that a chart's bars were read by came from.
pub type Basis = legend(line: Int) | printed_counts | fallback

pub type Counted { pub readonly printed: Requests?, pub readonly bucket: Bucket }
  // A printed count outranks the bar.
  claim if @printed is some(count) { @bucket.count.least == count and @bucket.count.most == count }

pub data Disagreement { line: Int, sample: Sample, fit: Fit }

// The bars were read and checked by `scale`.
pub data Chart {
  rows: List<Counted>,
  scale: Scale,
  basis: Basis,
  disagreements: List<Disagreement>,
}

data Entry { line: Int, span: Span, marks: Size, printed: Requests? }

pub fn read_chart(draft: Draft, fallbacks: Fallbacks) -> Chart {
  // Every row is kept, with the count that it printed.
  claim if succeeds { result.keeps(draft.rows) }

  // A chart that prints all of its counts is never refused for its bars or its scale.
  claim if draft.rows.all(numbered => numbered.row.count is not none) {
    never fails Problem {
      reason: :cut_short | :no_bars | :no_scale | :two_scales | :no_whole_count,
      ..,
    }
  }

  // Every row whose bar disagrees with its count is listed, and no other.
  claim if succeeds {
    every numbered in draft.rows {
      if numbered.sample() is some(sample) and result.scale.judge(sample) != :agrees {
        result.disagreements.any(item => item.line == numbered.line and item.sample == sample)
      }
    }
  }

  claim if succeeds {
    every item in result.disagreements {
      item.fit != :agrees
        and item.fit == result.scale.judge(item.sample)
        and draft.rows.any(
          numbered => numbered.line == item.line and numbered.sample() == item.sample
        )
    }
  }

  // A scale that the chart states is the one that's used.
  claim if succeeds
      and draft.legends.first() is some(first)
      and draft.legends.all(legend => legend.scale == first.scale) {
    result.scale == first.scale
  }

  // Whether the scale is stated, inferred or given, the rate that really drew the bars is within
  // it.
  claim if succeeds {
    every rate: Rate {
      if draft.may_be_drawn_at(rate) and (result.basis != :fallback or fallbacks.allows(rate)) {
        result.scale.allows(rate)
      }
    }
  }

  // A bar with no count stands for every count that could have drawn it.
  claim if succeeds {
    every i in 0..draft.rows.size {
      if draft.rows[i].row.count is none {
        result.rows[i].covers(draft.rows[i].row.marks, result.scale)
      }
    }
  }

  entries = read_entries(draft, fallbacks.unit)

  if not draft.rows.any(numbered => numbered.row.is_padded())
      and draft.rows.first_where(numbered => numbered.row.may_be_cut_short()) is some(cut) {
    fail Problem { line: cut.line, reason: :cut_short }
  }

  // Bars of dots or dashes look like padding, and mustn't be counted as empty.
  if entries.all(entry => entry.marks == 0)
      and entries.first_where(entry => entry.printed is none) is some(uncounted) {
    fail Problem { line: uncounted.line, reason: :no_bars }
  }

  (scale, basis) = choose_scale(entries, draft.legends, fallbacks.scale)
  Chart {
    rows: entries.map(entry => count(entry, scale)),
    scale,
    basis,
    disagreements: entries.filter_map(entry => disagreement(entry, scale)),
  }
}

pub fn Chart.buckets(self) -> List<Bucket> { @rows.map(row => row.bucket) }

fn read_entries(draft: Draft, fallback_unit: Unit?) -> List<Entry> {
  claim if succeeds {
    result.size == draft.rows.size
      and every i in 0..result.size { result[i].is_from(draft.rows[i]) }
  }

  claim never fails Problem {
    reason: :cut_short | :no_bars | :no_scale | :two_scales | :no_whole_count,
    ..,
  }

  filled = fill_lower_ends(draft.rows.map(numbered => numbered.row))
  labels =
    List.filled_by(filled.size, at => Label { line: draft.rows[at].line, range: filled[at].range })
  resolved = spans.resolve(labels, draft.unit else spans.shared_unit(labels) else fallback_unit)

  var entries = List<Entry>()
  for at, numbered in draft.rows {
    invariant entries.size == at and every i in 0..at { entries[i].is_from(draft.rows[i]) }

    NumberedRow { line, row } = numbered
    var printed: Requests? = none
    if row.count is some(number) {
      printed = number.times(1) else fail Problem { line, reason: :count_too_large }
    }

    entries.push(Entry { line, span: resolved[at], marks: row.marks, printed })
  }

  entries
}

// The chart's own word comes first, then what its printed counts show, and the fallback last.
fn choose_scale(entries: [Entry], legends: [Legend], fallback: Scale?) -> (Scale, Basis) {
  if legends.first() is some(first) and legends.all(legend => legend.scale == first.scale) {
    return (first.scale, :legend(first.line))
  }

  samples = entries.filter_map(entry => entry.sample())
  inferred = infer_scale(samples)
  uncounted =
    entries.first_where(entry => entry.printed is none) else return (inferred, :printed_counts)

  // An inferred scale may stand in for a count only if nothing in the chart speaks against it.
  if not legends.is_empty() { fail Problem { line: uncounted.line, reason: :two_scales } }
  if inferred.high is not none and samples.all(sample => inferred.judge(sample) == :agrees) {
    return (inferred, :printed_counts)
  }

  (fallback else fail Problem { line: uncounted.line, reason: :no_scale }, :fallback)
}

fn Entry.sample(self) -> Sample? { Sample { marks: @marks, count: try @printed } }

fn count(entry: Entry, scale: Scale) -> Counted {
  claim if entry.printed is not none { succeeds }
  claim if succeeds {
    result.printed == entry.printed and result.bucket.span == entry.span
  }

  claim if succeeds and entry.printed is none { result.covers(entry.marks, scale) }

  if entry.printed is some(printed) {
    return Counted { printed, bucket: Bucket { span: entry.span, count: Count.exactly(printed) } }
  }

  possible = scale.possible_counts(entry.marks) catch failure {
    reason: Reason = match failure {
      :no_upper_bound => :no_scale
      :no_whole_count => :no_whole_count
      :too_large => :count_too_large
    }

    fail Problem { line: entry.line, reason }
  }

  Counted { printed: none, bucket: Bucket { span: entry.span, count: possible } }
}

fn disagreement(entry: Entry, scale: Scale) -> Disagreement? {
  sample = try entry.sample()
  fit = scale.judge(sample)
  if fit == :agrees { none } else { Disagreement { line: entry.line, sample, fit } }
}

// The claims above use these terms.

spec fn NumberedRow.printed(self) -> Requests? { Requests.of(try (try @row.count).times(1)) }

spec fn NumberedRow.sample(self) -> Sample? { Sample { marks: @row.marks, count: try @printed() } }

spec fn Entry.is_from(self, numbered: NumberedRow) -> Bool {
  @line == numbered.line
    and @marks == numbered.row.marks
    and @printed == numbered.printed()
    and (@printed is none) == (numbered.row.count is none)
}

pub spec fn Chart.keeps(self, rows: [NumberedRow]) -> Bool {
  @rows.size == rows.size and every i in 0..rows.size {
    @rows[i].printed == rows[i].printed()
      and (@rows[i].printed is none) == (rows[i].row.count is none)
  }
}

// Whether the rate fits all that the chart says: its stated scales, and the bars that have counts.
spec fn Draft.may_be_drawn_at(self, rate: Rate) -> Bool {
  every legend in @legends { legend.scale.allows(rate) } and every numbered in @rows {
    if numbered.sample() is some(sample) { draws(sample.count, rate, sample.marks) }
  }
}

spec fn Fallbacks.allows(self, rate: Rate) -> Bool { @scale is some(scale) and scale.allows(rate) }

spec fn Counted.covers(self, marks: Size, scale: Scale) -> Bool {
  every rate: Rate, real: Requests {
    if scale.allows(rate) and draws(real, rate, marks) {
      @bucket.count.least <= real <= @bucket.count.most
    }
  }
}
