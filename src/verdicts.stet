// Says which servers are surely slower than which, and by how much.
import ./buckets { Span }
import ./percentiles { Bounds, Share }
import ./servers { Server }

// The two servers go by their positions.
pub data Verdict { slower: Size, faster: Size, gap: Span }

// All that can be told at one percentile.
pub data Ranking { share: Share, verdicts: List<Verdict> }

// `shares` are those that the servers were measured at. Returns none if there aren't two servers to
// compare.
pub fn rank(servers: [Server], shares: [Share]) -> List<Ranking>? {
  if servers.count(server => server.standing is :compared(_)) < 2 { return none }
  List.filled_by(shares.size, at => Ranking {
    share: shares[at],
    verdicts: verdicts_at(servers, at),
  })
}

// `at` is a position in each server's percentiles.
fn verdicts_at(servers: [Server], at: Size) -> List<Verdict> {
  var verdicts = List<Verdict>()
  for slower in 0..servers.size {
    for faster in 0..servers.size {
      if gap_at(servers[slower], servers[faster], at) is some(gap) {
        verdicts.push(Verdict { slower, faster, gap })
      }
    }
  }

  verdicts
}

fn gap_at(slower: Server, faster: Server, at: Size) -> Span? {
  :compared(slow) = slower.standing else return none
  :compared(fast) = faster.standing else return none
  gap_between(slow.percentiles[at].bounds, fast.percentiles[at].bounds)
}

// Bounds that only touch are enough, since no request takes the time at which its row ends.
fn gap_between(slower: Bounds, faster: Bounds) -> Span? {
  limit = try faster.high
  if slower.low < limit { return none }
  Span { low: slower.low - limit, high: slower.high.map(high => high - faster.low) }
}
