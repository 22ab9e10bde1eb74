// Pools each server's charts by themselves, so that the servers can be compared.
import ./combined { Combined, combine }
import ./messages { Finding }
import ./percentiles { Share }

const max_servers = 20

// A server that isn't compared has either a chart that was left out or no certain request.
pub type Standing = compared(Combined) | left_out(chart: Int) | uncertain

// Its charts go by their positions among the findings.
pub data Server { name: Text, charts: List<Int>, standing: Standing }

pub data TooManyServers {}

// The servers come in the order of their first charts. `names` has those that the user gave, by
// the charts' numbers.
pub fn find_servers(findings: [Finding], names: Map<Int, Text>, shares: [Share]) -> List<Server> {
  groups = List
    .filled_by(findings.size, at => at)
    .filter(at => findings[at].outcome is not :skipped)
    .group_by(at => server_name(findings[at], at + 1, names))
  if groups.size > max_servers { fail TooManyServers {} }

  groups.map((name, charts) => Server { name, charts, standing: measure(findings, charts, shares) })
}

fn server_name(finding: Finding, number: Int, names: Map<Int, Text>) -> Text {
  names.get(number) else finding.speaker else finding.source else "server {number}"
}

// The chart that's missing may be the slowest, so a server is measured whole or not at all.
fn measure(findings: [Finding], charts: [Int], shares: [Share]) -> Standing {
  if charts.first_where(at => findings[at].outcome is :left_out(_)) is some(at) {
    return :left_out(at)
  }

  rows = charts.filter_map(at => findings[at].chart()).flat_map(chart => chart.rows)
  pooled = combine(rows, [], shares)
  if pooled.total.least == 0 { :uncertain } else { :compared(pooled) }
}
