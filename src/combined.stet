// Pools the rows of all the charts into one histogram, with its total and percentiles.
import ./buckets {
  Bucket, Count, Nanos, could_be_behind, count_in, count_in_is_honest, holds, really_in, total,
}
import ./charts { Counted }
import ./layout
import ./percentiles { Bounds, Share, bounds_are_honest, covers_share }

// This many rows fit on a screen.
const max_chosen_edges = 30

pub data Percentile { share: Share, bounds: Bounds }

// There are no percentiles if there may be no requests.
pub data Combined { total: Count, histogram: List<Bucket>, percentiles: List<Percentile> }

pub data TooManyRequests {}

// With no `edges`, it chooses its own.
pub fn combine(rows: [Counted], edges: [Nanos], shares: [Share]) -> Combined {
  claim fails == (rows.sum(row => row.bucket.count.most) > Int.max_value())

  // When every count is printed, the total is exactly their sum.
  claim if succeeds and rows.all(row => row.printed is not none) {
    result.total.least == rows.sum(row => row.printed else 0)
      and result.total.most == rows.sum(row => row.printed else 0)
  }

  // The total, the new rows and the percentiles are each worked out from all of the given rows.
  claim if succeeds { result.total == total(pool_of(rows)) }
  claim if succeeds {
    every row in result.histogram { row.count == count_in(pool_of(rows), row.span) }
  }

  claim if succeeds {
    every item in result.percentiles {
      item.bounds == percentiles.bounds(pool_of(rows), item.share)
    }
  }

  // Every percentile that was asked for is there, unless no request is certain.
  claim if succeeds {
    if result.total.least == 0 {
      result.percentiles.is_empty()
    } else {
      result.percentiles.map(item => item.share) == shares
    }
  }

  // The new rows follow one another, and leave out no time that a request may have taken.
  claim if succeeds {
    are_consecutive(result.histogram) and leave_nothing_out(result.histogram, pool_of(rows))
  }

  // Every other sum of counts is no larger than this one.
  if rows.sum(row => i128(row.bucket.count.most)) > Int.max_value() { fail TooManyRequests {} }

  pool = pool_of(rows)
  Combined {
    total: total(pool),
    histogram: regroup(pool, edges),
    percentiles: bound_percentiles(pool, shares),
  }
}

pub fn pool_of(rows: [Counted]) -> List<Bucket> {
  claim result == rows.map(row => row.bucket)

  rows.map(row => row.bucket)
}

// Leaves out the rows at each end that are certainly empty.
fn regroup(pool: [Bucket], edges: [Nanos]) -> List<Bucket> {
  claim every row in result { row.count == count_in(pool, row.span) }
  claim are_consecutive(result)
  claim leave_nothing_out(result, pool)

  spans = if edges.is_empty() {
    layout.spans_between(layout.choose_edges(pool, max_chosen_edges))
  } else {
    layout.spans_between(edges)
  }

  rows = spans.map(span => Bucket { span, count: count_in(pool, span) })
  prove every bucket in pool, time: Nanos {
    if bucket.count.most > 0 and holds(bucket.span, time) { is_in_filled_row(rows, time) }
  } by {
    if spans.find_where(span => holds(span, time)) is some(at) {
      prove holds(rows[at].span, time) and rows[at].count.most > 0
    }
  }

  first = rows.find_where(row => row.count.most > 0) else return []
  last = rows.find_last_where(row => row.count.most > 0) else panic("one was just found")
  prove every time: Nanos {
    if is_in_filled_row(rows, time) { rows[first..last + 1].any(row => holds(row.span, time)) }
  }

  rows[first..last + 1]
}

// These come from the charts' own buckets, since the new rows would give wider bounds.
fn bound_percentiles(pool: [Bucket], shares: [Share]) -> List<Percentile> {
  if total(pool).least == 0 { return [] }
  shares.map(share => Percentile { share, bounds: percentiles.bounds(pool, share) })
}

spec fn are_consecutive(rows: [Bucket]) -> Bool {
  every i in 1..rows.size { rows[i - 1].span.high == rows[i].span.low }
}

spec fn is_in_filled_row(rows: [Bucket], time: Int) -> Bool {
  rows.any(row => holds(row.span, time) and row.count.most > 0)
}

spec fn leave_nothing_out(rows: [Bucket], pool: [Bucket]) -> Bool {
  every bucket in pool {
    every time: Nanos {
      if bucket.count.most > 0 and holds(bucket.span, time) {
        rows.any(row => holds(row.span, time))
      }
    }
  }
}

// Whatever times the requests in the rows really took, each number in the result is true of them.
// As in `bounds_are_honest`, the real percentile is the least time that covers the share.
pub proof fn combined_is_honest(
  rows: [Counted],
  edges: [Nanos],
  shares: [Share],
  times: [List<Int>],
  below: Nanos,
) {
  require could_be_behind(times, pool_of(rows))
  claim if combine(rows, edges, shares) returns combined {
    combined.total.least <= times.sum(group => group.size) <= combined.total.most
  }

  claim if combine(rows, edges, shares) returns combined {
    every row in combined.histogram {
      row.count.least <= really_in(times, row.span) <= row.count.most
    }
  }

  claim if combine(rows, edges, shares) returns combined {
    every item in combined.percentiles {
      (below >= item.bounds.low or not covers_share(times, item.share, below))
        and if item.bounds.high is some(high) {
          covers_share(times, item.share, high)
        } else {
          true
        }
    }
  }

  if combine(rows, edges, shares) returns combined {
    prove every row in combined.histogram {
      row.count.least <= really_in(times, row.span) <= row.count.most
    } by {
      count_in_is_honest(pool_of(rows), times, row.span)
    }

    prove every item in combined.percentiles {
      (below >= item.bounds.low or not covers_share(times, item.share, below))
        and if item.bounds.high is some(high) {
          covers_share(times, item.share, high)
        } else {
          true
        }
    } by {
      bounds_are_honest(pool_of(rows), times, item.share, below)
    }
  }
}
