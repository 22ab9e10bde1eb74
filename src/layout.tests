import ./buckets { Count }

// A chart with one request between each edge and the next.
fn chart(edges: [Nanos]) -> List<Bucket> {
  List.filled_by(edges.size - 1, i => {
    Bucket { span: Span { low: edges[i], high: edges[i + 1] }, count: Count.exactly(1) }
  })
}

test "charts that agree keep their edges, and the gaps between them" {
  expect choose_edges(chart([5, 10, 20]) + chart([10, 20]) + chart([50, 60]), 30)
    == [0, 5, 10, 20, 50, 60]
}

test "no row is too narrow to hold a bucket" {
  expect choose_edges(chart([0, 10, 20, 50, 100]) + chart([0, 25, 50, 100, 200]), 30)
    == [0, 10, 20, 50, 100, 200]
}

test "an open bucket doesn't hide the rows that others have above it" {
  open = Bucket { span: Span { low: 10, high: none }, count: Count.exactly(1) }
  expect choose_edges(chart([0, 10, 20, 30]) + [open], 30) == [0, 10, 20, 30]
}

expect choose_edges(chart([0, 1, 2, 3, 4, 5, 6]), 4) == [0, 2, 4, 6]

test "every time is in exactly one row" (edges: List<Nanos>, time: Nanos) {
  expect spans_between(edges).count(span => span.low <= time and not span.ends_by(time)) == 1
}
