fn bucket(low: Nanos, high: Nanos?, least: Int, most: Int) -> Bucket {
  Bucket { span: Span { low, high }, count: Count { least, most } }
}

const pool: List<Bucket> = [bucket(0, 10, 5, 5), bucket(0, 25, 7, 7), bucket(20, none, 1, 3)]

expect total(pool) == Count { least: 13, most: 15 }
expect total(pool[..2]) == Count.exactly(12)
expect total([]) == Count.exactly(0)

test "a straddling bucket may be wholly on either side" {
  expect count_in(pool, Span { low: 0, high: 10 }) == Count { least: 5, most: 12 }
  expect count_in(pool, Span { low: 10, high: 20 }) == Count { least: 0, most: 7 }
  expect count_in(pool, Span { low: 1, high: 24 }) == Count { least: 0, most: 15 }
}

test "a bucket that only touches a span adds nothing to it" {
  expect count_in(pool[..2], Span { low: 25, high: none }) == Count.exactly(0)
  expect count_in(pool[2..], Span { low: 0, high: 20 }) == Count.exactly(0)
}

test "a bucket with no upper end is only certain in a span with none" {
  expect count_in(pool[2..], Span { low: 20, high: 1_000_000 }) == Count { least: 0, most: 3 }
  expect count_in(pool[2..], Span { low: 20, high: none }) == Count { least: 1, most: 3 }
}
