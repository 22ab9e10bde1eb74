// Works out which times each row of a chart covers, which can depend on the other rows.
import ./buckets { Nanos, Span }
import ./problems { Problem }
import ./ranges { Ending, Range }
import ./times { Time, Unit }

pub data Label { line: Int, range: Range }

// A range in nanoseconds. `step` is one unit of the last digit of its upper end.
data Written { index: Size, line: Int, low: Nanos, high: Nanos?, step: Nanos, ending: Ending }

// Returns a span for each label, in the same order. `unit` is for the ranges that have none.
pub fn resolve(labels: [Label], unit: Unit?) -> List<Span> {
  var rows = List<Written>()
  for index, label in labels { rows.push(measure(index, label, unit)) }
  rows.sort_by(row => row.low)

  is_stepped = counts_in_steps(rows, labels)
  var found = List<(Size, Span)>()
  for at, row in rows {
    next = rows.get(at + 1)
    span = Span { low: row.low, high: true_end(row, next?.low, is_stepped) }
    if next is some(above) and not span.ends_by(above.low) {
      fail Problem { line: max(row.line, above.line), reason: :overlap }
    }

    found.push((row.index, span))
  }

  found.sort_by(entry => entry.0)
  found.map(entry => entry.1)
}

// The unit that's written on the ranges, if they all agree on it.
pub fn shared_unit(labels: [Label]) -> Unit? {
  units = labels.filter_map(label => label.range.unit())
  first = try units.first()
  if units.all(unit => unit == first) { first } else { none }
}

fn measure(index: Size, label: Label, fallback: Unit?) -> Written {
  Label { line, range } = label
  unit = range.unit() else fallback else fail Problem { line, reason: :no_unit }
  var row = Written { index, line, low: 0, high: none, step: 0, ending: range.ending }
  if range.low is some(low) { row.low = in_nanos(low, unit, line) }
  if range.high is some(high) {
    end = in_nanos(high, unit, line)
    if end < row.low or (end == row.low and range.ending == :sharp) {
      fail Problem { line, reason: :backward_range }
    }

    row.high = end
    row.step = high.step().nanos(unit) else 1  // Nothing is finer than a nanosecond.
  }

  row
}

fn in_nanos(time: Time, unit: Unit, line: Int) -> Nanos {
  time.nanos(unit) else fail Problem { line, reason: :bad_time }
}

// Whether the chart names the last whole step in each row, as "0-9, 10-19" does. There a request
// that took 9.7 is in the first row, so taking the ends as written would understate the bounds.
// With its empty rows omitted, only its arrows or its nines may show that.
fn counts_in_steps(rows: [Written], labels: [Label]) -> Bool {
  var has_shared_edge = false
  for at in 1..rows.size {
    below = rows[at - 1]
    end = below.high else continue
    if below.ending != :sharp and rows[at].low - end == below.step { return true }
    if rows[at].low == end { has_shared_edge = true }
  }

  has_only_nines =
    labels.all(label => if label.range.high is some(high) { high.ends_in_nine() } else { true })
  not has_shared_edge and (has_only_nines or rows.any(row => row.ending == :stepped))
}

fn true_end(row: Written, next_low: Nanos?, is_stepped: Bool) -> Nanos? {
  end = try row.high
  if row.ending == :sharp or (not is_stepped and end > row.low) { return end }

  stepped = end.checked_add(row.step) else fail Problem { line: row.line, reason: :bad_time }
  if next_low is some(low) and low >= end and low > row.low { min(stepped, low) } else { stepped }
}
