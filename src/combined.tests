import ./charts { Draft, Fallbacks, NumberedRow, read_chart }
import ./rows { read_row }

fn chart(lines: Str) -> List<Counted> {
  rows = lines.split(';').map(line => {
    NumberedRow { line: 1, row: read_row(line) else panic("the tests only have rows") }
  })

  read_chart(Draft { rows, unit: :ns }, Fallbacks {}).rows
}

fn counts(combined: Combined) -> List<(Int, Int, Int)> {
  combined.histogram.map(row => (Int(row.span.low), row.count.least, row.count.most))
}

test "the total stays exact though the rows can't be" {
  combined = combine(chart("0-10 6; 10-20 3") + chart("0-15 4; 15-20 1"), [], [500_000])
  expect combined.total == Count.exactly(14)
  expect counts(combined) == [(0, 6, 10), (10, 4, 8)]
  expect combined.percentiles.map(item => item.bounds) == [Bounds { low: 0, high: 15 }]
}

test "given edges change the rows, and lose no request beyond them" {
  pool = chart("10-20 6; 20-30 3; 30-40 0")
  combined = combine(pool, [25, 5, 30], [500_000])
  expect counts(combined) == [(5, 6, 9), (25, 0, 3)]
  expect combined.percentiles == combine(pool, [], [500_000]).percentiles
  expect counts(combine(pool, [20], [])) == [(0, 6, 6), (20, 3, 3)]
}

expect combine(chart("0-1 0"), [], [500_000])
  == Combined { total: Count.exactly(0), histogram: [], percentiles: [] }

expect combine(chart("0-1 9223372036854775807"), [], [1]).total.least == Int.max_value()
expect combine(chart("0-1 9223372036854775807; 1-2 1"), [], []) fails TooManyRequests {}
