// Bounds on a percentile that hold wherever the requests are inside their buckets, and whichever
// of its possible counts each bucket has.
//
// A percentile is the nearest rank: the least time that the given share of requests don't exceed.
import ./buckets { Bucket, Nanos, could_be_behind }

pub const whole = 1_000_000

// A share of the requests, in millionths.
pub type Share = Int where 1 <= it <= whole

// Both ends are included. With no `high`, the percentile may be any time from `low` up.
pub data Bounds { low: Nanos, high: Nanos? }

// Whether `fast` requests are at least that share of all, when `slow` are the rest.
fn reach(fast: Int, slow: Int, share: Share) -> Bool {
  i128(fast) * (whole - share) >= i128(slow) * share
}

fn fewest_by(bucket: Bucket, time: Int) -> Int {
  if bucket.span.ends_by(time) { bucket.count.least } else { 0 }
}

fn most_after(bucket: Bucket, time: Int) -> Int {
  if bucket.span.ends_by(time) { 0 } else { bucket.count.most }
}

fn most_by(bucket: Bucket, time: Int) -> Int {
  if bucket.span.low <= time { bucket.count.most } else { 0 }
}

fn fewest_after(bucket: Bucket, time: Int) -> Int {
  if bucket.span.low <= time { 0 } else { bucket.count.least }
}

// The slowest case: each request is at the top of its bucket, and only the slow buckets are full.
fn is_surely_by(buckets: [Bucket], share: Share, time: Int) -> Bool {
  claim result == slowest_case_reaches(buckets, share, time)

  fast = buckets.sum(bucket => fewest_by(bucket, time))
  slow = buckets.sum(bucket => most_after(bucket, time))
  reach(fast, slow, share)
}

// The fastest case: each request is at the bottom of its bucket, and only the fast ones are full.
fn is_possibly_by(buckets: [Bucket], share: Share, time: Int) -> Bool {
  claim result == fastest_case_reaches(buckets, share, time)

  fast = buckets.sum(bucket => most_by(bucket, time))
  slow = buckets.sum(bucket => fewest_after(bucket, time))
  reach(fast, slow, share)
}

// Finds by bisection the time at which a test that starts out false turns true.
fn first_time(is_reached: fn(Int) -> Bool) -> Nanos? {
  claim (result is none) == not is_reached(Int.max_value())
  claim if result is some(time) { is_reached(time) and (time == 0 or not is_reached(time - 1)) }

  var low = 0, high = Int.max_value()
  if not is_reached(high) { return none }
  while low < high {
    middle = low + (high - low) / 2
    if is_reached(middle) { high = middle } else { low = middle + 1 }
  }

  high
}

// This means something only if there is at least one request.
pub fn bounds(buckets: [Bucket], share: Share) -> Bounds {
  claim result.low == 0 or not fastest_case_reaches(buckets, share, result.low - 1)
  claim if result.high is some(high) { slowest_case_reaches(buckets, share, high) }

  // Neither bound is looser than its case needs.
  claim fastest_case_reaches(buckets, share, result.low)
  claim if result.high is some(high) {
    high == 0 or not slowest_case_reaches(buckets, share, high - 1)
  } else {
    not slowest_case_reaches(buckets, share, Int.max_value())
  }

  low = first_time(time => is_possibly_by(buckets, share, time))
    else panic("every bucket has begun by the last time")
  Bounds { low, high: first_time(time => is_surely_by(buckets, share, time)) }
}

spec fn slowest_case_reaches(buckets: [Bucket], share: Share, time: Int) -> Bool {
  buckets.sum(bucket => fewest_by(bucket, time)) * (whole - share)
    >= buckets.sum(bucket => most_after(bucket, time)) * share
}

spec fn fastest_case_reaches(buckets: [Bucket], share: Share, time: Int) -> Bool {
  buckets.sum(bucket => most_by(bucket, time)) * (whole - share)
    >= buckets.sum(bucket => fewest_after(bucket, time)) * share
}

// The claims below are about the real requests, as `could_be_behind` describes them.

spec fn really_by(times: [List<Int>], limit: Int) -> Int {
  times.sum(group => group.count(time => time <= limit))
}

spec fn really_after(times: [List<Int>], limit: Int) -> Int {
  times.sum(group => group.size) - really_by(times, limit)
}

pub spec fn covers_share(times: [List<Int>], share: Int, limit: Int) -> Bool {
  really_by(times, limit) * whole >= times.sum(group => group.size) * share
}

// The real percentile is the least time that covers the share. So it's within the bounds if no
// time below the lower one covers the share, and the upper one does.
pub proof fn bounds_are_honest(buckets: [Bucket], times: [List<Int>], share: Share, below: Nanos) {
  require could_be_behind(times, buckets)
  claim if below < bounds(buckets, share).low { not covers_share(times, share, below) }
  claim if bounds(buckets, share).high is some(high) { covers_share(times, share, high) }

  found = bounds(buckets, share)
  if found.high is some(high) { extremes_are_honest(buckets, times, high) }
  extremes_are_honest(buckets, times, found.low - 1)
  if below < found.low { later_covers_more(times, below, found.low - 1) }
}

// Whether `time` is the real percentile.
pub spec fn is_percentile(times: [List<Int>], share: Int, time: Int) -> Bool {
  covers_share(times, share, time) and not covers_share(times, share, time - 1)
}

// A row doesn't include its end, so the real percentile never quite reaches the upper bound.
pub proof fn percentile_is_within_bounds(
  buckets: [Bucket],
  times: [List<Int>],
  share: Share,
  real: Nanos,
) {
  require could_be_behind(times, buckets), is_percentile(times, share, real)
  claim bounds(buckets, share).low <= real
  claim if bounds(buckets, share).high is some(high) { real < high }

  bounds_are_honest(buckets, times, share, real)
  if bounds(buckets, share).high is some(high) {
    ended_buckets_are_faster(buckets, times, high)
    if high <= real { later_covers_more(times, high - 1, real - 1) }
  }
}

proof fn ended_buckets_are_faster(buckets: [Bucket], times: [List<Int>], limit: Nanos) {
  require could_be_behind(times, buckets)
  claim buckets.sum(bucket => fewest_by(bucket, limit)) <= really_by(times, limit - 1)
  claim really_after(times, limit - 1) <= buckets.sum(bucket => most_after(bucket, limit))

  if buckets.size > 0 {
    last = buckets.size - 1
    ended_buckets_are_faster(buckets[..last], times[..last], limit)
  }
}

proof fn extremes_are_honest(buckets: [Bucket], times: [List<Int>], limit: Int) {
  require could_be_behind(times, buckets), -1 <= limit <= Int.max_value()
  claim buckets.sum(bucket => fewest_by(bucket, limit)) <= really_by(times, limit)
  claim really_by(times, limit) <= buckets.sum(bucket => most_by(bucket, limit))
  claim buckets.sum(bucket => fewest_after(bucket, limit)) <= really_after(times, limit)
  claim really_after(times, limit) <= buckets.sum(bucket => most_after(bucket, limit))

  if buckets.size > 0 {
    last = buckets.size - 1
    extremes_are_honest(buckets[..last], times[..last], limit)
  }
}

proof fn later_covers_more(times: [List<Int>], early: Int, late: Int) {
  require early <= late
  claim really_by(times, early) <= really_by(times, late)
}
