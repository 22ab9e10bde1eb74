// Reads every chart in a pasted message.
import ./caveats { Title }
import ./charts { Chart, Draft, Fallbacks, NumberedRow, read_chart }
import ./excerpts { Excerpt, cut_out }
import ./kinds { sort_lines }
import ./lines { Line }
import ./neighbors { find_doubts }
import ./problems { Problem }
import ./quotes { unquote }
import ./speakers { Thread, split_threads }

// A chart is only skipped after its whole message has been read.
pub type Outcome = read(Chart) | left_out(Problem) | skipped

// `source` names the message, if there are several.
pub data Finding {
  source: Text?,
  speaker: Text?,
  first_line: Int,
  last_line: Int,
  outcome: Outcome,
  doubtful_lines: List<Int>,  // These were taken for chat, but may belong to the chart.
  may_continue: Int?,         // the first line of the chart above, if this one's rows go on from it
}

pub fn Finding.chart(self) -> Chart? {
  if @outcome is :read(chart) { chart } else { none }
}

// `titles` are those that don't belong to the chart above them.
data Reading { findings: List<Finding>, titles: List<Title> }

pub fn read_message(message: Str, source: Str?, fallbacks: Fallbacks) -> List<Finding> {
  var findings = List<Finding>(), titles = List<Title>()
  for thread in split_threads(message) {
    Reading { findings: found, titles: seen } = read_thread(thread, source, fallbacks)
    findings.append(found)
    titles.append(seen)
  }

  findings.sort_by(finding => finding.first_line)
  titles.sort_by(title => title.line)

  // A title has reached its own speaker's next chart. It may also be meant for anyone's.
  point_out_titles(edit findings, titles)
  findings
}

fn read_thread(thread: Thread, source: Str?, fallbacks: Fallbacks) -> Reading {
  (lines, blocks) = sort_lines(unquote(thread.lines), has_speaker: thread.speaker is not none)
  cuttings = cut_out(lines, blocks)
  owned_scales = cuttings.owned_scales()
  var findings = List.filled_by(blocks.size, at => {
    excerpt = cuttings.excerpt(at)
    outcome = outcome_of(excerpt, fallbacks)
    is_scale_assumed = outcome is :read(chart) and chart.basis == :fallback
    Finding {
      source,
      speaker: thread.speaker,
      first_line: excerpt.lines[0].number,
      last_line: excerpt.lines[excerpt.lines.size - 1].number,
      outcome,
      doubtful_lines: find_doubts(excerpt, fallbacks.unit, is_scale_assumed, owned_scales),
      may_continue: excerpt.may_continue,
    }
  })

  titles = cuttings.titles()
  point_out_titles(edit findings, titles)
  Reading { findings, titles }
}

// Points out each title to the next chart below it. Both come in the order of their lines.
fn point_out_titles(edit findings: [Finding], titles: [Title]) {
  var start = 0
  for edit finding in findings {
    end = titles.partition_point(title => title.line < finding.first_line)
    finding.point_out(titles[start..end])
    start = end
  }
}

fn Finding.point_out(edit self, titles: [Title]) {
  :read(chart) = @outcome else return
  needs_bars = chart.rows.any(row => row.printed is none)
  for title in titles {
    if needs_bars or not title.is_only_about_bars { @doubtful_lines.push(title.line) }
  }

  @doubtful_lines.sort()
  @doubtful_lines.dedup()
}

fn outcome_of(excerpt: Excerpt, fallbacks: Fallbacks) -> Outcome {
  first = excerpt.lines[0]
  if first.kind is :bucket_entry {
    return :left_out(Problem { line: first.number, reason: :cumulative })
  }

  if excerpt.caveat() is some(problem) { return :left_out(problem) }
  context = Draft { rows: [], unit: excerpt.unit, legends: excerpt.legends }
  read_block(excerpt.lines, context, fallbacks)
}

// A chart is read whole or not at all, since the row that's missing may be the slowest.
fn read_block(lines: [Line], context: Draft, fallbacks: Fallbacks) -> Outcome {
  claim if result is :read(chart) {
    lines.all(line => line.kind is :row(_) | :blank | :ruled)
      and chart.keeps(lines.filter_map(line => row_on(line)))
  }

  var rows = List<NumberedRow>()
  for at, line in lines {
    invariant rows == lines[..at].filter_map(each => row_on(each))

    match line.kind {
      :row(row) => rows.push(NumberedRow { line: line.number, row })
      :blank | :ruled => {}
      else => return :left_out(Problem { line: line.number, reason: :unreadable_row })
    }
  }

  chart = read_chart(Draft { ..context, rows }, fallbacks) catch problem {
    return :left_out(problem)
  }

  :read(chart)
}

spec fn row_on(line: Line) -> NumberedRow? {
  if line.kind is :row(row) { NumberedRow { line: line.number, row } } else { none }
}
