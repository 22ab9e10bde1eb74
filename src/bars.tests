fn scale(requests: Requests, marks: Int = 1) -> Scale { Scale.exactly(Rate { requests, marks }) }

fn samples(rows: [(Int, Int)]) -> List<Sample> {
  rows.map(((marks, count)) => Sample { marks, count })
}

expect scale(10).possible_counts(3) == Count { least: 21, most: 39 }
expect scale(10).possible_counts(1) == Count { least: 1, most: 19 }
expect scale(10).possible_counts(0) == Count { least: 0, most: 9 }
expect scale(1).possible_counts(7) == Count.exactly(7)
expect scale(5, 2).possible_counts(3) == Count { least: 6, most: 9 }
expect scale(1, 2).possible_counts(3) fails :no_whole_count
expect scale(Int.max_value()).possible_counts(1) fails :too_large

expect scale(10).judge(Sample { marks: 3, count: 20 }) == :too_long
expect scale(10).judge(Sample { marks: 3, count: 40 }) == :too_short
expect scale(10).judge(Sample { marks: 1, count: 0 }) == :too_long

type Positive = Int where 1 <= it <= 12
type Small = Int where 0 <= it <= 12

test "a bar stands for just the counts that round to it" (
  requests: Positive,
  per: Positive,
  marks: Small,
) {
  var drawn = List<Int>()
  for count in 0..200 {
    draws_it = (count * per) / requests == marks or (count * per).ceil_div(requests) == marks
    expect (scale(requests, per).judge(Sample { marks, count }) == :agrees) == draws_it
    if draws_it { drawn.push(count) }
  }

  if drawn.first() is some(least) and drawn.last() is some(most) {
    expect scale(requests, per).possible_counts(marks) == Count { least, most }
  } else {
    expect scale(requests, per).possible_counts(marks) fails :no_whole_count
  }
}

test "the odd one out is the row that disagrees" {
  rows = samples([(10, 100), (5, 52), (8, 7), (2, 19), (0, 0)])
  inferred = infer_scale(rows)
  expect rows.map(row => inferred.judge(row)) == [:agrees, :agrees, :too_long, :agrees, :agrees]
}

test "short bars don't say how much a mark may be worth" {
  expect infer_scale(samples([(1, 50), (0, 3)])).possible_counts(4) fails :no_upper_bound
  expect infer_scale([]).possible_counts(4) fails :no_upper_bound
}

test "an inferred scale agrees with an honest chart, and bounds a hidden count" (
  rows: List<(u8, Bool)>,
  hidden: u8,
  requests: Positive,
) {
  drawn = rows.map(((count, rounds_up)) => {
    marks = if rounds_up { Int(count).ceil_div(requests) } else { Int(count) / requests }
    Sample { marks, count }
  })

  inferred = infer_scale(drawn)
  expect drawn.all(sample => inferred.judge(sample) == :agrees)
  if drawn.any(sample => sample.marks > 1) {
    possible = inferred.possible_counts(Int(hidden) / requests)
    expect possible.least <= hidden <= possible.most
  }
}

test "no rate agrees with more rows than the inferred scale does" (
  rows: List<(Small, Small)>,
  requests: Positive,
  per: Positive,
) {
  drawn = rows.map(((marks, count)) => Sample { marks, count })
  inferred = infer_scale(drawn)
  expect drawn.count(sample => inferred.judge(sample) == :agrees)
    >= drawn.count(sample => scale(requests, per).judge(sample) == :agrees)
}

test "rows only pass without a disagreement if one rate draws them all" (
  rows: List<(Small, Small)>,
) {
  drawn = rows.map(((marks, count)) => Sample { marks, count })
  inferred = infer_scale(drawn)

  // This rate is strictly between the scale's ends.
  high = inferred.high else Rate { requests: 1000, marks: 1 }
  between = scale(inferred.low.requests + high.requests, inferred.low.marks + high.marks)
  expect drawn.map(sample => inferred.judge(sample)) == drawn.map(sample => between.judge(sample))
}
