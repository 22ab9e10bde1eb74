// Words what was found and what it adds up to.
import printf
import unicode
import ./buckets { Bucket, Count, total }
import ./charts { Basis, Chart, Disagreement }
import ./combined { Combined, Percentile }
import ./messages { Finding }
import ./percentiles { Share, whole }
import ./repeats { find_repeats }
import ./rounding { Digits, round_outward }
import ./servers { Server }
import ./times { show_span, show_time }
import ./verdicts { Ranking }

const bar_width = 40

// One entry for each chart, with whatever is wrong with it.
pub fn describe_findings(findings: [Finding]) -> Text {
  repeats = find_repeats(findings.map(finding => finding.chart()?.buckets() else []))
  var text = ""

  // Line numbers start again in each message, so this has the latest chart to start on each.
  var chart_on_line = Map<Int, Int>()
  for at, finding in findings {
    chart_on_line[finding.first_line] = at
    text.add("Chart {at + 1} ({place(finding)}): ")
    match finding.outcome {
      :read(chart) => {
        text.add(describe_chart(chart))
        for line in finding.doubtful_lines {
          text.add("  line {line} was taken for chat, but may belong to this chart.\n")
        }

        if finding.may_continue is some(line) {
          above = chart_on_line.get(line) else panic("the chart above came earlier")
          text.add("  This may be the rest of chart {above + 1}.\n")
        }

        // It may be quoted in a reply, but two servers may also happen to agree.
        match repeats[at] {
          some(:whole(first)) => text.add("  This repeats chart {first + 1}. Both are counted.\n")
          some(:part(first)) =>
            text.add("  This repeats part of chart {first + 1}. Both are counted.\n")
          none => {}
        }
      }
      :left_out(problem) => text.add("LEFT OUT\n  line {problem.line}: {problem.reason.message}\n")
      :skipped => text.add("SKIPPED\n")
    }
  }

  text
}

pub fn describe_chartless(source: Str) -> Text {
  "No chart was found in {printf.replace_control_chars(source)}.\n"
}

fn place(finding: Finding) -> Text {
  lines = if finding.first_line == finding.last_line {
    "line {finding.first_line}"
  } else {
    "lines {finding.first_line}-{finding.last_line}"
  }

  var parts = List<Text>()
  if finding.source is some(source) { parts.push(source) }
  parts.push(lines)
  if finding.speaker is some(speaker) { parts.push("from {speaker}") }

  // Other people chose these names.
  printf.replace_control_chars(parts.join(", "))
}

// The times and the scale are shown so that a wrong guess about either is easy to spot.
fn describe_chart(chart: Chart) -> Text {
  rows = chart.buckets()
  first = rows.min_by(row => row.span.low) else panic("a chart has a row")
  last = rows.max_by(row => row.span.low) else panic("a chart has a row")
  upward = if last.span.high is some(high) { "to {show_time(high)}" } else { "up" }
  how = if chart.rows.all(row => row.printed is not none) {
    "as printed"
  } else {
    "by {describe_basis(chart.basis)}"
  }

  var text =
    "{show_requests(total(rows))} {how}, in rows from {show_time(first.span.low)} {upward}\n"
  for item in chart.disagreements { text.add(describe_disagreement(item, chart.basis)) }
  text
}

fn describe_basis(basis: Basis) -> Text {
  match basis {
    :legend(line) => "the scale on line {line}"
    :printed_counts => "the scale of the chart's other rows"
    :fallback => "--scale"
  }
}

fn describe_disagreement(item: Disagreement, basis: Basis) -> Text {
  count = item.sample.count.with_commas()
  bar = "a bar of {item.sample.marks.with_noun("mark")}"
  length = if item.fit == :too_long { "long" } else { "short" }
  "  line {item.line} disagrees: {bar} is too {length} for {count} by {describe_basis(basis)}."
    + " The count is used.\n"
}

pub fn describe_combined(
  combined: Combined,
  charts_read: Int,
  left_out: Int,
  skipped: Int,
  digits: Digits?,
) -> Text {
  var charts = if left_out == 0 {
    charts_read.with_noun("chart")
  } else {
    "only {charts_read} of {charts_read + left_out} charts"
  }

  if skipped > 0 { charts.add(", with {skipped.with_commas()} skipped") }

  exactly = if combined.total.is_exact() { "exactly " } else { "" }

  var sections: List<Text> = ["Combined: {exactly}{show_requests(combined.total)} from {charts}\n"]
  if not combined.histogram.is_empty() { sections.push(draw_histogram(combined.histogram)) }
  sections.push(list_percentiles(combined.percentiles, digits))
  sections.join("\n")
}

pub fn describe_servers(servers: [Server], digits: Digits?) -> Text {
  "By server:\n" + servers.map(server => describe_server(server, digits)).join("")
}

fn describe_server(server: Server, digits: Digits?) -> Text {
  noun = if server.charts.size == 1 { "chart" } else { "charts" }
  numbers = server.charts.map(at => "{at + 1}").join(", ")
  standing = match server.standing {
    :compared(pooled) => {
      bounds =
        list_percentiles(pooled.percentiles, digits).lines().map(line => "  {line}\n").join("")
      "{show_requests(pooled.total)}\n{bounds}"
    }
    :left_out(at) => "not compared, since chart {at + 1} was left out\n"
    :uncertain => "not compared, since no request is certain\n"
  }

  "{show_name(server)} ({noun} {numbers}): {standing}"
}

pub fn describe_rankings(rankings: List<Ranking>?, servers: [Server], digits: Digits?) -> Text {
  ranked = rankings else return "There aren't two servers to compare.\n"
  var text = ""
  for ranking in ranked {
    label = share_name(ranking.share)
    if ranking.verdicts.is_empty() { text.add("{label}: can't tell\n") }
    for verdict in ranking.verdicts {
      slower = show_name(servers[verdict.slower])
      faster = show_name(servers[verdict.faster])
      text.add("{label}: {slower} is slower than {faster} by {show_span(verdict.gap, digits)}\n")
    }
  }

  text
}

fn show_name(server: Server) -> Text { printf.replace_control_chars(server.name) }

fn draw_histogram(rows: [Bucket]) -> Text {
  tallest = rows.map(row => row.count.most).max() else panic("the histogram has a row")
  per_mark = tallest.ceil_div(bar_width)
  cells = rows.map(row => {
    certain = row.count.least.ceil_div(per_mark)
    possible = row.count.most.ceil_div(per_mark) - certain
    bar = "#".repeat(certain) + "?".repeat(possible)
    line: List<Text> = [show_span(row.span), show_count(row.count), "|{bar}"]
    line
  })

  var legend = "Each # is {per_mark.with_noun("request")}, rounded up."
  if rows.any(row => not row.count.is_exact()) {
    legend.add(" A ? is the same, for requests that may be in that row.")
  }

  "{unicode.format_table(cells, [:right, :right, :left])}{legend}\n"
}

fn list_percentiles(percentiles: [Percentile], digits: Digits?) -> Text {
  if percentiles.is_empty() {
    return "No request is certain, so there are no percentiles.\n"
  }

  cells = percentiles.map(item => {
    shown = round_outward(item.bounds.low, item.bounds.high, digits)
    upper = if shown.high is some(high) { "at most {show_time(high)}" } else { "no upper bound" }

    line: List<Text> = [share_name(item.share), "at least {show_time(shown.low)}", upper]
    line
  })

  unicode.format_table(cells, [:left, :left, :left])
}

fn share_name(share: Share) -> Text {
  if share == whole / 2 { return "median" }
  if share == whole { return "slowest" }
  per_percent = whole / 100
  "p{share / per_percent}.{(share % per_percent).zero_pad(4)}".without_trailing_zeros()
}

fn show_count(count: Count) -> Text {
  if count.is_exact() { return count.least.with_commas() }
  "{count.least.with_commas()} to {count.most.with_commas()}"
}

fn show_requests(count: Count) -> Text {
  if count == Count.exactly(1) { "1 request" } else { "{show_count(count)} requests" }
}
