// What a histogram says about requests, and what follows from it for any other range of times.

pub type Nanos = Int where 0 <= it

// The times from `low` up to, but not including, `high`. With no `high`, it has no upper end.
pub data Span { low: Nanos, high: Nanos? } where if high is some(end) { low < end }

// A number of requests that is only known to be from `least` to `most`, both included.
pub data Count { least: Int, most: Int } where 0 <= least <= most

pub data Bucket { span: Span, count: Count }

pub fn Count.exactly(requests: Int) -> Count {
  require requests >= 0

  Count { least: requests, most: requests }
}

pub fn Count.is_exact(self) -> Bool { @least == @most }

pub fn Span.ends_by(self, time: Int) -> Bool { @high is some(end) and end <= time }

pub fn Span.overlaps(self, other: Span) -> Bool {
  not @ends_by(other.low) and not other.ends_by(@low)
}

pub fn Span.is_inside(self, outer: Span) -> Bool {
  outer.low <= @low and if outer.high is some(end) { @ends_by(end) } else { true }
}

pub fn total(buckets: [Bucket]) -> Count {
  claim result.least == buckets.sum(bucket => bucket.count.least)
  claim result.most == buckets.sum(bucket => bucket.count.most)

  // When every count is known exactly, so is the total.
  claim if buckets.all(bucket => bucket.count.is_exact()) { result.is_exact() }

  Count {
    least: buckets.sum(bucket => bucket.count.least),
    most: buckets.sum(bucket => bucket.count.most),
  }
}

// How many of the bucket's requests may have taken a time in `span`.
fn Bucket.share_of(self, span: Span) -> Count {
  // A bucket that straddles an end of the span may have all of its requests on either side.
  claim if @span.overlaps(span) and not @span.is_inside(span) {
    result.least == 0 and result.most == @count.most
  }

  Count {
    least: if @span.is_inside(span) { @count.least } else { 0 },
    most: if @span.overlaps(span) { @count.most } else { 0 },
  }
}

// How many of all the buckets' requests may have taken a time in `span`.
pub fn count_in(buckets: [Bucket], span: Span) -> Count {
  claim result.least == buckets.sum(bucket => bucket.share_of(span).least)
  claim result.most == buckets.sum(bucket => bucket.share_of(span).most)

  // There's room for all of any bucket that reaches into the span.
  claim every bucket in buckets {
    if bucket.span.overlaps(span) { result.most >= bucket.count.most }
  }

  Count {
    least: buckets.sum(bucket => bucket.share_of(span).least),
    most: buckets.sum(bucket => bucket.share_of(span).most),
  }
}

// The claims below are about the real requests, which the program never sees. `times[i]` lists how
// long each request in `buckets[i]` really took.

pub spec fn holds(span: Span, time: Int) -> Bool {
  span.low <= time and if span.high is some(end) { time < end } else { true }
}

pub spec fn could_fill(times: [Int], bucket: Bucket) -> Bool {
  bucket.count.least <= times.size <= bucket.count.most
    and every time in times { holds(bucket.span, time) }
}

pub spec fn could_be_behind(times: [List<Int>], buckets: [Bucket]) -> Bool {
  times.size == buckets.size and every i in 0..buckets.size { could_fill(times[i], buckets[i]) }
}

pub spec fn really_in(times: [List<Int>], span: Span) -> Int {
  times.sum(group => group.count(time => holds(span, time)))
}

// However the requests are spread inside their buckets, a new row's bounds hold its real count.
pub proof fn count_in_is_honest(buckets: [Bucket], times: [List<Int>], span: Span) {
  require could_be_behind(times, buckets)
  claim count_in(buckets, span).least <= really_in(times, span) <= count_in(buckets, span).most

  shares_are_honest(buckets, times, span)
}

proof fn shares_are_honest(buckets: [Bucket], times: [List<Int>], span: Span) {
  require could_be_behind(times, buckets)
  claim buckets.sum(bucket => bucket.share_of(span).least) <= really_in(times, span)
  claim really_in(times, span) <= buckets.sum(bucket => bucket.share_of(span).most)

  if buckets.size > 0 {
    last = buckets.size - 1
    shares_are_honest(buckets[..last], times[..last], span)
  }
}
