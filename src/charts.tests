import ./bars { Rate }
import ./rows { read_row }

fn per_mark(requests: Requests) -> Scale { Scale.exactly(Rate { requests, marks: 1 }) }

fn draft(lines: Str, scales: [Int] = []) -> Draft {
  var found = Draft { rows: [], legends: scales.map(n => Legend { line: 0, scale: per_mark(n) }) }
  for line in lines.split(';') {
    row = read_row(line) else panic("the tests only have rows")
    found.rows.push(NumberedRow { line: found.rows.size + 1, row })
  }

  found
}

fn counts(chart: Chart) -> List<(Int, Int)> {
  chart.buckets().map(bucket => (bucket.count.least, bucket.count.most))
}

test "a printed count outranks its bar, and the disagreement is kept" {
  chart = read_chart(draft("0-1ms ### 30; 1-2ms ##### 7; 2-3ms # 90", [10]), Fallbacks {})
  expect counts(chart) == [(30, 30), (7, 7), (90, 90)]
  expect chart.disagreements.map(item => (item.line, item.fit)) == [(2, :too_long), (3, :too_short)]
}

test "with no scale, a bar is checked against the others" {
  chart = read_chart(draft("0-1ms ###### 60; 1-2ms ##### 7; 2-3ms #### 41"), Fallbacks {})
  expect counts(chart) == [(60, 60), (7, 7), (41, 41)]
  expect chart.disagreements.map(item => item.line) == [2]
}

test "a stated scale outranks the fallback" {
  chart = read_chart(draft("0-1ms ###; 1-2ms", [10, 10]), Fallbacks { scale: per_mark(2) })
  expect counts(chart) == [(21, 39), (0, 9)] and chart.basis == :legend(0)
}

test "printed counts give the scale for the other rows" {
  chart = read_chart(draft("0-1ms ######### 80; 1-2ms ###"), Fallbacks { scale: per_mark(2) })
  expect counts(chart) == [(80, 80), (17, 39)] and chart.basis == :printed_counts
}

test "bars aren't counted without a scale that can be trusted" {
  rows = each("0-1ms ##; 1-2ms #", "0-1ms ##; 1-2ms # 5", "0-1ms ##; 1-2ms ### 9; 2-3ms ### 90")
  expect read_chart(draft(rows), Fallbacks {}) fails Problem { line: 1, reason: :no_scale }
  expect counts(read_chart(draft(rows), Fallbacks { scale: per_mark(3) }))[0] == (4, 8)
  expect read_chart(draft(rows, [2, 3]), Fallbacks {}) fails Problem { reason: :two_scales, .. }
}

test "a unit comes from the row, the heading, the other rows or the fallback, in that order" {
  fallbacks = Fallbacks { unit: :ns }
  expect read_chart(draft("1-2 5"), fallbacks).buckets()[0].span.low == 1

  var mixed = draft("1-2 5; 3-4ms 5")
  expect read_chart(mixed, fallbacks).buckets()[0].span.low == 1_000_000
  mixed.unit = :us
  expect read_chart(mixed, fallbacks).buckets().map(bucket => bucket.span.low) == [1000, 3_000_000]
}

expect read_chart(draft("0-1ms 9223372036854775808"), Fallbacks {}) fails Problem {
  line: 1,
  reason: :count_too_large,
}

test "upper ends alone are read as steps only if the chart can't be cumulative" {
  steps = each("<1ms 5; <5ms 9; <=9ms 2; >9ms 1", "<1ms #; <5ms ##; <9ms #; >9ms")
  expect read_chart(draft(steps, [5]), Fallbacks {}).buckets().map(bucket => bucket.span.low)
    == [0, 1_000_000, 5_000_000, 9_000_000]

  unclear = each("<1ms 5; <5ms 9; >5ms 1", "<1ms ## 5; <5ms # 5", "<1ms ## 5; <5ms #")
  expect read_chart(draft(unclear, [5]), Fallbacks {}) fails Problem { line: 2, reason: :overlap }
}
