// The whole job, from the messages' text to the report's.
import ./buckets { Nanos }
import ./charts { Fallbacks }
import ./combined { TooManyRequests, combine }
import ./messages { Finding, read_message }
import ./percentiles { Share }
import ./report {
  describe_combined, describe_findings, describe_chartless, describe_rankings, describe_servers,
}
import ./rounding { Digits }
import ./servers { TooManyServers, find_servers }
import ./verdicts { rank }

pub data Message { source: Text?, text: Text }

pub data Settings {
  fallbacks: Fallbacks = Fallbacks {},
  edges: List<Nanos> = [],
  shares: List<Share> = [500_000, 900_000, 950_000, 990_000, 1_000_000],
  skipped: Set<Int> = Set(),  // Charts go by their numbers in the report, which start at 1.
  server_names: Map<Int, Text> = Map(),
  compares: Bool = false,
  digits: Digits? = none,
}

pub data Report { text: Text, charts_left_out: Int, messages_without_chart: Int = 0 }

pub table MergeError | exit_code: u8 | message: Str {
  no_charts          | 1             | "no chart was found (a row looks like \"10-20ms ##### 52\")"
  too_many_requests  | 1             | "the counts add up to more than can be counted"
  unknown_skipped    | 2             | "--skip has a number that no chart has"
  all_skipped        | 2             | "--skip leaves no chart"
  unknown_named      | 2             | "--server has a number that no chart has"
  too_many_servers   | 2             | "--compare takes at most 20 servers (pool charts with --server, or use --skip)"
}

pub fn merge(pasted: [Message], settings: Settings) -> Report {
  var findings = List<Finding>(), notices = List<Text>()
  for item in pasted {
    found = read_message(item.text, item.source, settings.fallbacks)
    if found.is_empty() {
      notices.push(describe_chartless(item.source else "the message"))
    }

    findings.append(found)
  }

  if settings.skipped.any(number => not is_chart(number, findings)) {
    fail MergeError.unknown_skipped
  }

  if settings.server_names.any((number, _) => not is_chart(number, findings)) {
    fail MergeError.unknown_named
  }

  if findings.is_empty() { fail MergeError.no_charts }

  skip_charts(edit findings, settings.skipped)
  if findings.all(finding => finding.outcome is :skipped) { fail MergeError.all_skipped }

  comparison = if settings.compares { "\n{write_comparison(findings, settings)}" } else { "" }
  report = write_report(findings, settings)
  text = notices.join("") + report.text + comparison
  Report { ..report, text, messages_without_chart: notices.size }
}

fn is_chart(number: Int, findings: [Finding]) -> Bool { 1 <= number <= findings.size }

// A skipped chart has been read like any other, so it still keeps its scale and its heading from
// its neighbors.
fn skip_charts(edit findings: List<Finding>, numbers: Set<Int>) {
  // Just those charts are skipped, and every other stays as it was read.
  claim findings.size == (old findings).size and every at in 0..findings.size {
    if numbers.has(at + 1) {
      findings[at].outcome is :skipped
    } else {
      findings[at] == (old findings)[at]
    }
  }

  for at, edit finding in findings {
    if numbers.has(at + 1) { finding.outcome = :skipped }
  }
}

fn write_report(findings: [Finding], settings: Settings) -> Report {
  // The rows of every chart that was read are combined, once each, and that's what is described.
  claim before combine(rows, edges, shares) {
    rows == findings.filter_map(finding => finding.chart()).flat_map(chart => chart.rows)
      and edges == settings.edges
      and shares == settings.shares
  }

  claim before describe_combined(shown, _, _, _, _) { combine returned shown }

  // Every other chart is counted as left out, unless it was skipped.
  claim if succeeds {
    result.charts_left_out == findings.count(finding => finding.outcome is :left_out(_))
  }

  read = findings.filter_map(finding => finding.chart())
  result = combine(read.flat_map(chart => chart.rows), settings.edges, settings.shares) catch _ {
    fail MergeError.too_many_requests
  }

  skipped = findings.count(finding => finding.outcome is :skipped)
  left_out = findings.size - read.size - skipped
  var text = describe_findings(findings)
  if not read.is_empty() {
    text.add("\n{describe_combined(result, read.size, left_out, skipped, settings.digits)}")
  }

  Report { text, charts_left_out: left_out }
}

fn write_comparison(findings: [Finding], settings: Settings) -> Text {
  // The servers that were found are the ones that are ranked and described.
  claim before find_servers(charts, names, shares) {
    charts == findings and names == settings.server_names and shares == settings.shares
  }

  claim before rank(ranked, shares) { find_servers returned ranked and shares == settings.shares }
  claim before describe_servers(shown, _) { find_servers returned shown }
  claim before describe_rankings(rankings, named, _) {
    rank returned rankings and find_servers returned named
  }

  found = find_servers(findings, settings.server_names, settings.shares) catch e {
    fail match e {
      TooManyServers(_) => MergeError.too_many_servers
      TooManyRequests(_) => MergeError.too_many_requests
    }
  }

  tables = describe_servers(found, settings.digits)
  "{tables}\n{describe_rankings(rank(found, settings.shares), found, settings.digits)}"
}
