// Chooses the rows of the new histogram. Any choice gives true bounds, so this is only about how
// much they tell.
import ./buckets { Bucket, Nanos, Span, holds }

// Returns at most `max_edges` of the buckets' own edges, in order. It leaves out those that would
// make a row too narrow to hold any whole bucket, since such a row could only say "maybe none".
pub fn choose_edges(buckets: [Bucket], max_edges: Int) -> List<Nanos> {
  require max_edges >= 2

  spans = buckets.filter(bucket => bucket.count.most > 0).map(bucket => bucket.span)
  var edges = clean_edges(spans) + filled_edges(spans)
  edges.sort()
  edges.dedup()
  if edges.size <= max_edges { return edges }
  List.filled_by(max_edges, i => edges[i * (edges.size - 1) / (max_edges - 1)])
}

// The edges that no span straddles. They cost nothing to keep.
fn clean_edges(spans: [Span]) -> List<Nanos> {
  var edges = List<Nanos>(), reach: Nanos = 0
  for span in spans.sorted_by(span => span.low) {
    if span.low >= reach { edges.extend([reach, span.low]) }
    reach = max(reach, span.high else return edges)
  }

  edges.push(reach)
  edges
}

// Going up, ends each row as soon as it holds a whole span.
fn filled_edges(spans: [Span]) -> List<Nanos> {
  var edges = List<Nanos>(), start: Nanos = 0
  for span in spans.sorted_by(span => (span.high is none, span.high else 0)) {
    if span.low < start { continue }
    start = span.high else break
    edges.push(start)
  }

  edges
}

// Splits all times, from zero up, at the edges. They may come in any order.
pub fn spans_between(edges: [Nanos]) -> List<Span> {
  claim every time: Nanos { result.any(span => holds(span, time)) }
  claim every i in 1..result.size { result[i - 1].high == result[i].low }

  var spans = List<Span>(), low: Nanos = 0
  for edge in edges.sorted() {
    invariant if spans.last() is some(last) { last.high == low }

    if edge == low { continue }
    spans.push(Span { low, high: edge })
    low = edge
  }

  spans.push(Span { low, high: none })
  spans
}
