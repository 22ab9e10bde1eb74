// Pools each server's charts by themselves, so that the servers can be compared.
import ./charts { Counted }
import ./combined { Combined, combine, pool_of }
import ./messages { Finding }
import ./percentiles { Share, bounds }

const max_servers = 20

// A server that isn't compared has either a chart that was left out or no certain request.
pub type Standing = compared(Combined) | left_out(chart: Int) | uncertain

// Its charts go by their positions among the findings.
pub data Server { name: Text, charts: List<Int>, standing: Standing }

pub data TooManyServers {}

// The servers come in the order of their first charts. `names` has those that the user gave, by
// the charts' numbers.
pub fn find_servers(findings: [Finding], names: Map<Int, Text>, shares: [Share]) -> List<Server> {
  // Every chart that isn't skipped has a server.
  claim if succeeds {
    every at in 0..findings.size {
      findings[at].outcome is :skipped
        or result.any(server => server.name == server_name(findings[at], at + 1, names))
    }
  }

  // A server has the charts with its name that aren't skipped, once each, and no others.
  claim if succeeds {
    every server in result, at: Int {
      server.charts.has(at) == belongs_to(server.name, at, findings, names)
    }
  }

  claim if succeeds {
    every server in result { is_rising(server.charts) }
  }

  // It's measured by just those.
  claim if succeeds {
    every server in result {
      measure(findings, server.charts, shares) returns standing and standing == server.standing
    }
  }

  claim if succeeds {
    every server in result, at in 0..shares.size {
      if server.standing is :compared(pooled) {
        pooled.percentiles.size == shares.size
          and pooled.percentiles[at].bounds
            == bounds(pool_of(rows_of(findings, server.charts)), shares[at])
      }
    }
  }

  // No server is compared with one of its charts left out.
  claim if succeeds {
    every server in result, at in 0..findings.size {
      if findings[at].outcome is :left_out(_)
          and server_name(findings[at], at + 1, names) == server.name {
        server.standing is :left_out(_)
      }
    }
  }

  groups = group_charts(findings, names)
  if groups.size > max_servers { fail TooManyServers {} }

  groups.map((name, charts) => Server { name, charts, standing: measure(findings, charts, shares) })
}

fn group_charts(findings: [Finding], names: Map<Int, Text>) -> Map<Text, List<Int>> {
  claim every name, charts in result {
    is_rising(charts) and every at: Int { charts.has(at) == belongs_to(name, at, findings, names) }
  }

  claim every at in 0..findings.size {
    findings[at].outcome is :skipped or result.has(server_name(findings[at], at + 1, names))
  }

  var groups = Map<Text, List<Int>>()
  for done, finding in findings {
    invariant every at in 0..done {
      findings[at].outcome is :skipped or groups.has(server_name(findings[at], at + 1, names))
    }

    invariant every name, charts in groups {
      is_rising(charts) and every at: Int {
        charts.has(at) == (at < done and belongs_to(name, at, findings, names))
      }
    }

    if finding.outcome is :skipped { continue }
    groups.get_or_insert(server_name(finding, done + 1, names), []).push(done)
  }

  groups
}

fn server_name(finding: Finding, number: Int, names: Map<Int, Text>) -> Text {
  names.get(number) else finding.speaker else finding.source else "server {number}"
}

// The chart that's missing may be the slowest, so a server is measured whole or not at all.
fn measure(findings: [Finding], charts: [Int], shares: [Share]) -> Standing {
  proved require every at in charts { 0 <= at < findings.size }
  claim if succeeds {
    (result is :left_out(_)) == charts.any(at => findings[at].outcome is :left_out(_))
  }

  claim if succeeds and result is not :left_out(_) {
    combine(rows_of(findings, charts), [], shares) returns own
      and if own.total.least > 0 { result == :compared(own) } else { result == :uncertain }
  }

  claim if succeeds and result is :compared(own) {
    own.percentiles.size == shares.size and every at in 0..shares.size {
      own.percentiles[at].bounds == bounds(pool_of(rows_of(findings, charts)), shares[at])
    }
  }

  if charts.first_where(at => findings[at].outcome is :left_out(_)) is some(at) {
    return :left_out(at)
  }

  pooled = combine(rows_of(findings, charts), [], shares)
  if pooled.total.least == 0 { :uncertain } else { :compared(pooled) }
}

pub fn rows_of(findings: [Finding], charts: [Int]) -> List<Counted> {
  claim result == charts.flat_map(at => rows_read(findings[at]))

  charts.flat_map(at => findings[at].chart()?.rows else [])
}

spec fn rows_read(finding: Finding) -> List<Counted> {
  if finding.outcome is :read(chart) { chart.rows } else { [] }
}

spec fn belongs_to(name: Str, at: Int, findings: [Finding], names: Map<Int, Text>) -> Bool {
  0 <= at < findings.size
    and findings[at].outcome is not :skipped
    and server_name(findings[at], at + 1, names) == name
}

spec fn is_rising(charts: [Int]) -> Bool {
  every i in 1..charts.size { charts[i - 1] < charts[i] }
}
