// These tests start from real times, draw them as tools would, and check the printed report
// against the times. They use none of the program's own arithmetic.

type Millis = Int where 0 <= it <= 60
type Width = Int where 1 <= it <= 20
type PerMark = Int where 1 <= it <= 4
type Widths = List<Width> where 2 <= it.size <= 5
type Times = List<(Millis, PerMark)> where 1 <= it.size <= 12
type Notation = dashed | bracketed | stepped | arrowed
type Rounding = down | nearest | up

data Server {
  times: Times,  // each with how many requests took it
  widths: Widths,
  notation: Notation,
  rounding: Rounding,
  per_mark: PerMark,
  prints_counts: Bool,
  has_legend_below: Bool,
}

type Servers = List<Server> where 1 <= it.size <= 4

// Each time is late in its millisecond, where a range that was read too short would miss it.
fn micros_of(server: Server) -> List<Int> {
  server.times.flat_map(((millis, repeats)) => List.filled(repeats, millis * 1000 + 900))
}

fn draw_row(server: Server, label: Str, count: Int) -> Text {
  marks = match server.rounding {
    :down => count / server.per_mark
    :nearest => (2 * count + server.per_mark) / (2 * server.per_mark)
    :up => count.ceil_div(server.per_mark)
  }

  "{label} |{"#".repeat(marks)} {if server.prints_counts { "{count}" } else { "" }}\n"
}

fn draw(server: Server) -> Text {
  times = micros_of(server)
  var rows = "", low = 0
  for width in server.widths {
    high = low + width
    label = match server.notation {
      :dashed => "{low}-{high}"
      :bracketed => "[{low}ms, {high}ms)"
      :stepped => "{low} - {high - 1}"
      :arrowed => "{low} -> {high - 1} :"
    }

    rows.add(draw_row(server, label, times.count(time => low * 1000 <= time < high * 1000)))
    low = high
  }

  rows.add(draw_row(server, "{low}+", times.count(time => time >= low * 1000)))

  legend = "each # = {server.per_mark}\n"
  if server.has_legend_below { "Latency (ms)\n{rows}{legend}" } else { "{legend}in msec:\n{rows}" }
}

// Reads the "0" or "12 ms" that the words begin with.
fn micros_at(words: [Str]) -> Int { number(words[0]) * 1000 }

fn number(word: Str) -> Int { word.to_int() else panic("{word} should be a number") }

// Whether the words begin with the count, or with a range such as "3 to 7" that holds it.
fn allows(words: [Str], count: Int) -> Bool {
  if words.get(1) == "to" {
    number(words[0]) <= count <= number(words[2])
  } else {
    number(words[0]) == count
  }
}

fn check_row(line: Str, times: [Int]) -> Int {
  columns = line.cut('|').0.split_text("  ").filter(column => not column.is_blank())
  label = columns[0].words().list()
  high = if label.find("to") is some(at) { micros_at(label[at + 1..]) } else { Int.max_value() }
  count = times.count(time => micros_at(label) <= time < high)
  expect allows(columns[1].words().list(), count)
  count
}

fn check_percentile(line: Str, percent: Int, sorted: [Int]) {
  real = sorted[(sorted.size * percent).ceil_div(100) - 1]
  words = line.words().list()
  expect micros_at(words[3..]) <= real
  if words.find("most") is some(at) { expect real <= micros_at(words[at + 1..]) }
}

test "every number in the report is true of the real times" (
  servers: Servers,
  edges: List<Millis>,
) {
  // A chart with neither counts nor marks is left out, so these print their counts.
  drawn = servers.map(server => {
    has_marks = draw(server).contains("|#")
    draw(Server { ..server, prints_counts: server.prints_counts or not has_marks })
  })

  settings = Settings { edges: edges.map(millis => millis * 1_000_000) }
  report = merge([Message { source: none, text: drawn.join("\n") }], settings)
  expect report.charts_left_out == 0 and not report.text.contains("disagrees")

  times = servers.flat_map(server => micros_of(server)).sorted()
  [_, combined, histogram, percentiles] = report.text.split_text("\n\n") else panic("four sections")
  if servers.all(server => server.prints_counts) {
    expect combined.starts_with("Combined: exactly {times.size} request")
  }

  expect allows(combined.words().filter(word => word != "exactly")[1..], times.size)

  var shown = 0
  for line in histogram.lines() {
    if line.has('|') { shown += check_row(line, times) }
  }

  expect shown == times.size

  for at, percent in [50, 90, 95, 99, 100] {
    check_percentile(percentiles.lines()[at], percent, times)
  }
}

test "a report with exact rows can be pasted again" {
  first = merge([Message { source: none, text: "0-1ms 900\n1-2.5ms 1,300\n>2.5ms 7" }], Settings {})
  second = merge([Message { source: none, text: first.text }], Settings {})
  expect second.text.cut_text("\n\n").1 == first.text.cut_text("\n\n").1
  expect not second.text.contains("disagrees")
}
