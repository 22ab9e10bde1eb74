// Says which servers are surely slower than which, and by how much.
import ./buckets { Bucket, Nanos, Span, could_be_behind, holds }
import ./combined { pool_of }
import ./messages { Finding }
import ./percentiles { Bounds, Share, bounds, is_percentile, percentile_is_within_bounds }
import ./servers { Server, find_servers, rows_of }

// The two servers go by their positions.
pub data Verdict { slower: Size, faster: Size, gap: Span }

// All that can be told at one percentile.
pub data Ranking { share: Share, verdicts: List<Verdict> }

// `shares` are those that the servers were measured at. Returns none if there aren't two servers to
// compare.
pub fn rank(servers: [Server], shares: [Share]) -> List<Ranking>? {
  claim (result is none) == (servers.count(server => server.standing is :compared(_)) < 2)
  claim if result is some(rankings) {
    rankings.size == shares.size and every at in 0..shares.size {
      rankings[at].share == shares[at] and rankings[at].verdicts == verdicts_at(servers, at)
    }
  }

  if servers.count(server => server.standing is :compared(_)) < 2 { return none }
  List.filled_by(shares.size, at => Ranking {
    share: shares[at],
    verdicts: verdicts_at(servers, at),
  })
}

// `at` is a position in each server's percentiles.
fn verdicts_at(servers: [Server], at: Size) -> List<Verdict> {
  // There's a verdict on every pair that has a gap, and on no other.
  claim every verdict in result {
    verdict.slower < servers.size
      and verdict.faster < servers.size
      and gap_at(servers[verdict.slower], servers[verdict.faster], at) == verdict.gap
  }

  claim every a in 0..servers.size, b in 0..servers.size {
    if gap_at(servers[a], servers[b], at) is some(gap) {
      result.any(verdict => verdict.slower == a and verdict.faster == b and verdict.gap == gap)
    }
  }

  var verdicts = List<Verdict>()
  for slower in 0..servers.size {
    for faster in 0..servers.size {
      if gap_at(servers[slower], servers[faster], at) is some(gap) {
        verdicts.push(Verdict { slower, faster, gap })
      }
    }
  }

  verdicts
}

fn gap_at(slower: Server, faster: Server, at: Size) -> Span? {
  :compared(slow) = slower.standing else return none
  :compared(fast) = faster.standing else return none
  gap_between(slow.percentiles[at].bounds, fast.percentiles[at].bounds)
}

// Bounds that only touch are enough, since no request takes the time at which its row ends.
fn gap_between(slower: Bounds, faster: Bounds) -> Span? {
  claim (result is not none) == (faster.high is some(high) and slower.low >= high)

  limit = try faster.high
  if slower.low < limit { return none }
  Span { low: slower.low - limit, high: slower.high.map(high => high - faster.low) }
}

// Wherever two servers' requests fell in their rows, the one that's called slower really was, by an
// amount within the gap.
pub proof fn gap_is_honest(
  slow_rows: [Bucket],
  slow_times: [List<Int>],
  slow_real: Nanos,
  fast_rows: [Bucket],
  fast_times: [List<Int>],
  fast_real: Nanos,
  share: Share,
) {
  require could_be_behind(slow_times, slow_rows), is_percentile(slow_times, share, slow_real)
  require could_be_behind(fast_times, fast_rows), is_percentile(fast_times, share, fast_real)
  claim if gap_between(bounds(slow_rows, share), bounds(fast_rows, share)) is some(gap) {
    slow_real > fast_real and holds(gap, slow_real - fast_real)
  }

  percentile_is_within_bounds(slow_rows, slow_times, share, slow_real)
  percentile_is_within_bounds(fast_rows, fast_times, share, fast_real)
}

// Every verdict has such a gap, between the bounds of the two servers' own rows.
pub proof fn verdicts_come_from_own_rows(
  findings: [Finding],
  names: Map<Int, Text>,
  shares: [Share],
  at: Size,
  verdict: Verdict,
) {
  require at < shares.size
  claim if find_servers(findings, names, shares) returns servers
      and rank(servers, shares) is some(rankings)
      and rankings[at].verdicts.has(verdict) {
    if rows_of(findings, servers[verdict.slower].charts) returns slow_rows
        and rows_of(findings, servers[verdict.faster].charts) returns fast_rows
        and bounds(pool_of(slow_rows), shares[at]) returns slow
        and bounds(pool_of(fast_rows), shares[at]) returns fast
        and gap_between(slow, fast) returns gap {
      gap == verdict.gap
    }
  }
}
