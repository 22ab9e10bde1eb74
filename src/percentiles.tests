import ./buckets { Count, Span }

fn bucket(low: Nanos, high: Nanos?, least: Int, most: Int) -> Bucket {
  Bucket { span: Span { low, high }, count: Count { least, most } }
}

test "a percentile that falls between two requests is the faster one's" {
  even = [bucket(0, 10, 5, 5), bucket(10, 20, 5, 5)]
  expect bounds(even, 500_000) == Bounds { low: 0, high: 10 }
  expect bounds(even, 500_001) == Bounds { low: 10, high: 20 }
}

test "the slowest request has no upper bound if an open bucket may hold one" {
  expect bounds([bucket(5, 10, 9, 9), bucket(10, none, 0, 1)], whole)
    == Bounds { low: 5, high: none }
  expect bounds([bucket(5, 10, 9, 9), bucket(10, none, 0, 0)], whole) == Bounds { low: 5, high: 10 }
}

test "the largest counts don't overflow" {
  half = Int.max_value() / 2
  expect bounds([bucket(1, 2, half, half), bucket(2, 3, half + 1, half + 1)], 500_000)
    == Bounds { low: 2, high: 3 }
}

type Small = Int where 0 <= it <= 3
data Sketch { low: Small, width: Small, least: Small, extra: Small }
type Sketches = List<Sketch> where it.size <= 4

const endless = 1000

// Every way to choose one of its possible counts for each bucket.
fn every_choice(buckets: [Bucket]) -> List<List<Int>> {
  var choices: List<List<Int>> = [[]]
  for item in buckets {
    var longer = List<List<Int>>()
    for choice in choices {
      for count in item.count.least..=item.count.most { longer.push(choice + [count]) }
    }

    choices = longer
  }

  choices
}

fn nearest_rank(places: [Int], counts: [Int], percent: Int) -> Int {
  var times = List<Int>()
  for i, place in places { times.grow_by(counts[i], place) }
  times.sorted()[(times.size * percent).ceil_div(100) - 1]
}

test "the bounds are exactly the extremes of every possible case" (sketches: Sketches) {
  pool = sketches.map(sketch => {
    high: Nanos? = if sketch.width == 0 { none } else { sketch.low + sketch.width }
    bucket(sketch.low, high, sketch.least, sketch.least + sketch.extra)
  })

  if pool.all(item => item.count.least == 0) { return }

  bottoms = pool.map(item => Int(item.span.low))
  tops = pool.map(item => Int(item.span.high else endless))
  choices = every_choice(pool)
  for percent in [1, 25, 50, 90, 100] {
    found = bounds(pool, percent * 10_000)
    expect choices.map(counts => nearest_rank(bottoms, counts, percent)).min() == found.low
    expect choices.map(counts => nearest_rank(tops, counts, percent)).max()
      == (found.high else endless)
  }
}
