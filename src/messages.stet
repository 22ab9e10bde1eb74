// Reads every chart in a pasted message.
import ./blocks { continued_block }
import ./caveats { Title, find_caveat, title_on }
import ./charts { Chart, Draft, Fallbacks, Legend, NumberedRow, read_chart }
import ./headings { heading_unit }
import ./kinds { sort_lines }
import ./lines { Line, lacks_counts }
import ./neighbors { doubtful_neighbors, doubtful_scales, doubtful_units, rival_headings }
import ./ownership { assign_legends }
import ./paragraphs { Gap, find_gaps }
import ./problems { Problem }
import ./quotes { unquote }
import ./speakers { Thread, split_threads }

// A chart is only skipped after its whole message has been read.
pub type Outcome = read(Chart) | left_out(Problem) | skipped

// `source` names the message, if there are several.
pub data Finding {
  source: Text?,
  speaker: Text?,
  first_line: Int,
  last_line: Int,
  outcome: Outcome,
  doubtful_lines: List<Int>,  // These were taken for chat, but may belong to the chart.
  may_continue: Int?,         // the first line of the chart above, if this one's rows go on from it
}

pub fn Finding.chart(self) -> Chart? {
  if @outcome is :read(chart) { chart } else { none }
}

// `titles` are those that don't belong to the chart above them.
data Reading { findings: List<Finding>, titles: List<Title> }

pub fn read_message(message: Str, source: Str?, fallbacks: Fallbacks) -> List<Finding> {
  var findings = List<Finding>(), titles = List<Title>()
  for thread in split_threads(message) {
    Reading { findings: found, titles: seen } = read_thread(thread, source, fallbacks)
    findings.append(found)
    titles.append(seen)
  }

  findings.sort_by(finding => finding.first_line)
  titles.sort_by(title => title.line)

  // A title has reached its own speaker's next chart. It may also be meant for anyone's.
  var start = 0
  for edit finding in findings {
    end = titles.partition_point(title => title.line < finding.first_line)
    finding.point_out(titles[start..end])
    start = end
  }

  findings
}

fn Finding.point_out(edit self, titles: [Title]) {
  :read(chart) = @outcome else return
  needs_bars = chart.rows.any(row => row.printed is none)
  for title in titles {
    if needs_bars or not title.is_only_about_bars { @doubtful_lines.push(title.line) }
  }

  @doubtful_lines.sort()
  @doubtful_lines.dedup()
}

fn read_thread(thread: Thread, source: Str?, fallbacks: Fallbacks) -> Reading {
  (lines, found) = sort_lines(unquote(thread.lines), has_speaker: thread.speaker is not none)
  gaps = find_gaps(lines, found)
  legends = assign_legends(gaps)
  owned = Set.of(legends.flat_map(given => given.map(legend => legend.line)))
  titles = List.filled_by(gaps.size, at => titles_in(gaps[at], legends.get(at - 1) else []))
  findings = List.filled_by(found.size, at => {
    block = found[at]
    above = gaps[at].lines
    below = gaps[at + 1].lines
    own = lines[block.start..block.end]
    heading = gaps[at].heading
    context = Draft { rows: [], unit: heading_unit(heading), legends: legends[at] }
    around = heading + gaps[at + 1].footer + lines_of(legends[at], above + below)
    outcome: Outcome = if own[0].kind is :bucket_entry {
      :left_out(Problem { line: own[0].number, reason: :cumulative })
    } else if find_caveat(around, needs_bars: lacks_counts(own)) is some(problem) {
      :left_out(problem)
    } else {
      read_block(own, context, fallbacks)
    }

    var doubtful_lines = doubtful_neighbors(above, own, below)
    if context.unit is some(unit) {
      doubtful_lines += rival_headings(heading, own, unit)
    } else if fallbacks.unit is some(assumed) {
      doubtful_lines += doubtful_units(above, heading, own, below, assumed)
    }

    if outcome is :read(chart) and chart.basis == :fallback {
      doubtful_lines += doubtful_scales(above, below, owned)
    }

    var finding = Finding {
      source,
      speaker: thread.speaker,
      first_line: lines[block.start].number,
      last_line: lines[block.end - 1].number,
      outcome,
      doubtful_lines,
      may_continue: continued_block(lines, found[..at], block)
        .map(upper => lines[upper.start].number),
    }

    finding.point_out(titles[at])
    finding
  })

  Reading { findings, titles: titles.join([]) }
}

// Those in the footer of the chart above, or on the lines of its `legends`, are that chart's.
fn titles_in(gap: Gap, legends: [Legend]) -> List<Title> {
  scales = Set.of(legends.map(legend => legend.line))
  gap.lines[gap.footer.size..]
    .filter_map(line => title_on(line))
    .filter(title => not scales.has(title.line))
}

fn lines_of(legends: [Legend], lines: [Line]) -> List<Line> {
  numbers = Set.of(legends.map(legend => legend.line))
  lines.filter(line => numbers.has(line.number))
}

// A chart is read whole or not at all, since the row that's missing may be the slowest.
fn read_block(lines: [Line], context: Draft, fallbacks: Fallbacks) -> Outcome {
  claim if result is :read(chart) {
    lines.all(line => line.kind is :row(_) | :blank | :ruled)
      and chart.keeps(lines.filter_map(line => row_on(line)))
  }

  var rows = List<NumberedRow>()
  for at, line in lines {
    invariant rows == lines[..at].filter_map(each => row_on(each))

    match line.kind {
      :row(row) => rows.push(NumberedRow { line: line.number, row })
      :blank | :ruled => {}
      else => return :left_out(Problem { line: line.number, reason: :unreadable_row })
    }
  }

  chart = read_chart(Draft { ..context, rows }, fallbacks) catch problem {
    return :left_out(problem)
  }

  :read(chart)
}

spec fn row_on(line: Line) -> NumberedRow? {
  if line.kind is :row(row) { NumberedRow { line: line.number, row } } else { none }
}
