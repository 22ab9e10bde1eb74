// Pools the rows of all the charts into one histogram, with its total and percentiles.
import ./buckets { Bucket, Count, Nanos, count_in, total }
import ./charts { Counted }
import ./layout
import ./percentiles { Bounds, Share }

// This many rows fit on a screen.
const max_chosen_edges = 30

pub data Percentile { share: Share, bounds: Bounds }

// There are no percentiles if there may be no requests.
pub data Combined { total: Count, histogram: List<Bucket>, percentiles: List<Percentile> }

pub data TooManyRequests {}

// With no `edges`, it chooses its own.
pub fn combine(rows: [Counted], edges: [Nanos], shares: [Share]) -> Combined {
  claim fails == (rows.sum(row => row.bucket.count.most) > Int.max_value())

  // When every count is printed, the total is exactly their sum.
  claim if succeeds and rows.all(row => row.printed is not none) {
    result.total.least == rows.sum(row => row.printed else 0)
      and result.total.most == rows.sum(row => row.printed else 0)
  }

  // Every other sum of counts is no larger than this one.
  if rows.sum(row => i128(row.bucket.count.most)) > Int.max_value() { fail TooManyRequests {} }

  pool = rows.map(row => row.bucket)
  Combined {
    total: total(pool),
    histogram: regroup(pool, edges),
    percentiles: bound_percentiles(pool, shares),
  }
}

// Leaves out the rows at each end that are certainly empty.
fn regroup(pool: [Bucket], edges: [Nanos]) -> List<Bucket> {
  spans = if edges.is_empty() {
    layout.spans_between(layout.choose_edges(pool, max_chosen_edges))
  } else {
    layout.spans_between(edges)
  }

  rows = spans.map(span => Bucket { span, count: count_in(pool, span) })
  first = rows.find_where(row => row.count.most > 0) else return []
  last = rows.find_last_where(row => row.count.most > 0) else panic("one was just found")
  rows[first..last + 1]
}

// These come from the charts' own buckets, since the new rows would give wider bounds.
fn bound_percentiles(pool: [Bucket], shares: [Share]) -> List<Percentile> {
  if total(pool).least == 0 { return [] }
  shares.map(share => Percentile { share, bounds: percentiles.bounds(pool, share) })
}
