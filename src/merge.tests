// These tests start from real times, draw them as tools would, and check the printed report
// against the times. They use none of the program's own arithmetic.
import ./options { Options, read_settings }

type Millis = Int where 0 <= it <= 60
type Width = Int where 1 <= it <= 20
type Repeats = Int where 1 <= it <= 30
type Tenths = Int where 5 <= it <= 125
type Widths = List<Width> where 2 <= it.size <= 5
type Times = List<(Millis, Repeats)> where 1 <= it.size <= 12
type Notation = dashed | bracketed | stepped | arrowed
type Rounding = down | nearest | up
type Telling = stated | rough | untold | by_option
type Printing = every_count | no_count | some_counts(u8)  // The number has a bit for each row.
type Medium = plain | quoted | logged

data Server {
  times: Times,  // each with how many requests took it
  widths: Widths,
  notation: Notation,
  rounding: Rounding,
  per_mark: Tenths,  // of a request
  telling: Telling,  // how the reader learns that
  printing: Printing,
  has_legend_below: Bool,
  medium: Medium,
}

type Servers = List<Server> where 1 <= it.size <= 4

// Each time is late in its millisecond, where a range that was read too short would miss it.
fn micros_of(server: Server) -> List<Int> {
  server.times.flat_map(((millis, repeats)) => List.filled(repeats, millis * 1000 + 900))
}

data DrawnRow { label: Text, count: Int, marks: Int, is_printed: Bool }

fn draw_row(server: Server, at: Int, label: Str, count: Int) -> DrawnRow {
  marks = match server.rounding {
    :down => (10 * count) / server.per_mark
    :nearest => (20 * count + server.per_mark) / (2 * server.per_mark)
    :up => (10 * count).ceil_div(server.per_mark)
  }

  is_printed = match server.printing {
    :every_count => true
    :no_count => false
    :some_counts(bits) => ((bits >> at) & 1) == 1
  }

  DrawnRow { label, count, marks, is_printed }
}

fn draw_rows(server: Server) -> List<DrawnRow> {
  times = micros_of(server)
  var rows = List<DrawnRow>(), low = 0
  for at, width in server.widths {
    high = low + width
    label = match server.notation {
      :dashed => "{low}-{high}"
      :bracketed => "[{low}ms, {high}ms)"
      :stepped => "{low} - {high - 1}"
      :arrowed => "{low} -> {high - 1} :"
    }

    rows.push(draw_row(server, at, label, times.count(time => low * 1000 <= time < high * 1000)))
    low = high
  }

  rows.push(draw_row(server, rows.size, "{low}+", times.count(time => time >= low * 1000)))

  // A chart is left out if nothing shows what a mark is worth, so such a chart prints more counts.
  if server.telling == :untold and not rows.any(row => row.is_printed and row.marks > 1) {
    longest = rows.find_max_by(row => row.marks) else panic("there's a row")
    rows[longest].is_printed = true
  }

  fewest_marks = if server.telling == :untold { 2 } else { 1 }
  if rows.all(row => row.marks < fewest_marks) {
    for edit row in rows { row.is_printed = true }
  }

  rows
}

fn in_decimal(tenths: Tenths) -> Text { "{tenths / 10}.{tenths % 10}" }

fn draw(server: Server, rows: [DrawnRow]) -> Text {
  body = rows
    .map(row => {
      "{row.label} |{"#".repeat(row.marks)} {if row.is_printed { "{row.count}" } else { "" }}\n"
    })
    .join("")

  legend = match server.telling {
    :stated => "each # = {in_decimal(server.per_mark)}\n"
    :rough => "each # is about {(server.per_mark + 5) / 10}\n"
    :untold | :by_option => ""
  }

  text = if server.has_legend_below {
    "Latency (ms)\n{body}{legend}"
  } else {
    "{legend}in msec:\n{body}"
  }

  prefix = match server.medium {
    :plain => ""
    :quoted => "> "
    :logged => "[12:01] <ann> "
  }

  text.lines().map(line => "{prefix}{line}\n").join("")
}

// Reads the "0" or "12 ms" that the words begin with.
fn micros_at(words: [Str]) -> Int { number(words[0]) * 1000 }

fn number(word: Str) -> Int {
  word.replace(",", "").to_int() else panic("{word} should be a number")
}

// Whether the words begin with the count, or with a range such as "3 to 7" that holds it.
fn allows(words: [Str], count: Int) -> Bool {
  if words.get(1) == "to" {
    number(words[0]) <= count <= number(words[2])
  } else {
    number(words[0]) == count
  }
}

fn check_row(line: Str, times: [Int]) -> Int {
  columns = line.cut('|').0.split_text("  ").filter(column => not column.is_blank())
  label = columns[0].words().list()
  high = if label.find("to") is some(at) { micros_at(label[at + 1..]) } else { Int.max_value() }
  count = times.count(time => micros_at(label) <= time < high)
  expect allows(columns[1].words().list(), count)
  count
}

fn check_percentile(line: Str, percent: Int, sorted: [Int]) {
  real = sorted[(sorted.size * percent).ceil_div(100) - 1]
  words = line.words().list()
  expect micros_at(words[3..]) <= real
  if words.find("most") is some(at) { expect real <= micros_at(words[at + 1..]) }
}

// Those that rely on --scale must all be drawn at `option`.
fn check_report(servers: [Server], option: Tenths, edges: [Millis]) {
  drawn = servers.map(server => draw(server, draw_rows(server)))
  var settings = read_settings(Options { scale: in_decimal(option) })
  settings.edges = edges.map(millis => millis * 1_000_000)
  report = merge([Message { source: none, text: drawn.join("\n") }], settings)
  expect report.charts_left_out == 0 and not report.text.contains("disagrees")
  expect not report.text.contains("taken for chat")

  times = servers.flat_map(server => micros_of(server)).sorted()
  [_, combined, histogram, percentiles] = report.text.split_text("\n\n") else panic("four sections")
  if servers.all(server => draw_rows(server).all(row => row.is_printed)) {
    expect combined.starts_with("Combined: exactly {times.size} request")
  }

  expect allows(combined.words().filter(word => word != "exactly")[1..], times.size)

  var shown = 0
  for line in histogram.lines() {
    if line.has('|') { shown += check_row(line, times) }
  }

  expect shown == times.size

  for at, percent in [50, 90, 95, 99, 100] {
    check_percentile(percentiles.lines()[at], percent, times)
  }
}

test "every number in the report is true of the real times" (
  servers: Servers,
  option: Tenths,
  edges: List<Millis>,
) {
  check_report(
    servers.map(server => if server.telling == :by_option {
      Server { ..server, per_mark: option }
    } else {
      server
    }),
    option,
    edges,
  )
}

fn busy_server(
  per_mark: Tenths,
  rounding: Rounding,
  telling: Telling,
  printing: Printing,
) -> Server {
  Server {
    times: [(1, 7), (4, 30), (4, 30), (5, 29), (8, 30), (8, 11), (12, 3), (40, 1)],
    widths: [3, 4, 4, 4],
    notation: :dashed,
    rounding,
    per_mark,
    telling,
    printing,
    has_legend_below: false,
    medium: :plain,
  }
}

// Other charts' slack can hide an error in one, and a long bar shows a small error in its scale.
test "a chart by itself is true of the real times, however its scale is known" {
  telling = each(Telling.all)
  rounding = each(Rounding.all)
  printing = each(Printing.no_count, :some_counts(0b00001), :some_counts(0b10100))
  for per_mark in [5, 10, 14, 15, 24, 25, 34, 60, 125] {
    check_report([busy_server(per_mark, rounding, telling, printing)], per_mark, [3, 7, 11, 15])
  }
}

test "a wrong bar changes no number in the report, and its line is named" (
  server: Server,
  pick: u8,
) {
  plain = Server { ..server, telling: :stated, printing: :every_count, has_legend_below: true }
  var rows = draw_rows(plain)
  honest = merge([Message { source: none, text: draw(plain, rows) }], Settings {}).text

  at = Int(pick) % rows.size
  rows[at].marks += if rows[at].marks >= 2 and pick > 127 { -2 } else { 2 }
  report = merge([Message { source: none, text: draw(plain, rows) }], Settings {}).text
  expect report.lines()[1].starts_with("  line {at + 2} disagrees")
  expect report.replace(report.lines()[1] + "\n", "") == honest
}

test "a report with exact rows can be pasted again" {
  first = merge([Message { source: none, text: "0-1ms 900\n1-2.5ms 1,300\n>2.5ms 7" }], Settings {})
  second = merge([Message { source: none, text: first.text }], Settings {})
  expect second.text.cut_text("\n\n").1 == first.text.cut_text("\n\n").1
  expect not second.text.contains("disagrees")
}

type Spelling = dashed | bracketed | stepped | in_millis | in_seconds
type Carrier = plain | quoted | logged | named_once
type Blanks = Int where 0 <= it <= 2
data SpacedRow { spelling: Spelling, blanks_above: Blanks }
type SpacedRows = List<SpacedRow> where 2 <= it.size <= 5

// A chart of one-second rows, whose unit and scale are only in its heading.
data Paste {
  rows: SpacedRows,
  carrier: Carrier,
  is_slowest_first: Bool,
  has_counts: Bool,
  has_neighbors: Bool,  // a chart of one row on each side
}

fn Paste.row(self, at: Int) -> Text {
  low = if @is_slowest_first { @rows.size - 1 - at } else { at }
  label = match @rows[at].spelling {
    :dashed => "{low}-{low + 1}"
    :bracketed => "[{low}, {low + 1})"
    :stepped => "{low}.0-{low}.9"
    :in_millis => "{low * 1000}-{low * 1000 + 1000}ms"
    :in_seconds => "{low}s to {low + 1}s"
  }

  "{label} ## {if @has_counts { "20" } else { "" }}"
}

// `parting` comes between the rows, once for each blank line.
fn Paste.text(self, parting: Str) -> Text {
  prefix = match @carrier {
    :plain | :named_once => ""
    :quoted => "> "
    :logged => "<ann> "
  }

  var text = if @has_neighbors { "0-7ms 3\n\n" } else { "" }
  text.add(if @carrier == :named_once { "<ann> " } else { prefix })
  text.add("Latency (s), each # = 10:\n")
  for at, row in @rows {
    if at > 0 { text.add(parting.repeat(row.blanks_above)) }
    text.add("{prefix}{@row(at)}\n")
  }

  // One blank line after a double-spaced chart is only more of its spacing.
  if @rows[1..].all(row => row.blanks_above > 0) { text.add("\n") }
  if @has_neighbors { text + "\n20-27ms 4\n" } else { text }
}

fn report_on(text: Str) -> Report {
  merge([Message { source: none, text }], Settings { fallbacks: Fallbacks { unit: :ms } })
}

test "blank lines between rows that meet change no total and no bound" (paste: Paste) {
  whole = report_on(paste.text(""))
  expect whole.charts_left_out == 0
  for blank in if paste.carrier == :quoted { ["\n", ">\n"] } else { ["\n", " \t\n"] } {
    expect report_on(paste.text(blank)).text.cut_text("\n\n").1 == whole.text.cut_text("\n\n").1
  }
}

test "each piece of a chart that words have cut up names the piece above it" (paste: Paste) {
  plain = Paste { ..paste, carrier: :plain, has_counts: true, has_neighbors: false }
  cuts = plain.rows[1..].count(row => row.blanks_above > 0)
  for words in ["and here are some more\n", "\nthe slow ones\n\n", "```\n"] {
    entries = report_on(plain.text(words)).text.cut_text("\n\n").0.split_text("\nChart ").list()

    // In mixed units, times that fall may also seem to start again, which makes one more piece.
    expect entries.size == cuts + 1 or (plain.is_slowest_first and entries.size == cuts + 2)
    for at, entry in entries {
      // Without the heading, a piece in mixed units may be left out.
      expect entry.contains("\n  This may be the rest of chart {at}.")
        == (at > 0 and not entry.contains("LEFT OUT"))
    }
  }
}

test "the chart that may have been cut is named by its number in the whole report" {
  text = "<ann> 0-1ms 3\n<bo> 1-2ms 4\n<ann> hold on a moment\n<ann> 1-2ms 5"
  report = merge([Message { source: none, text }, Message { source: none, text }], Settings {})
  expect report.text.lines().filter(line => line.contains("the rest of"))
    == ["  This may be the rest of chart 1.", "  This may be the rest of chart 4."]
}

expect report_on("0-1s 3\nle=10 40\nle=20 50\n1-2 5").text.contains("be the rest of chart 1.")

// There are few kinds of row, so that charts often share some.
type Slot = Int where 0 <= it <= 3
type Slots = List<(Slot, Bool)> where 1 <= it.size <= 5
data Quotable { slots: Slots, is_left_out: Bool, is_skipped: Bool }
type Quotables = List<Quotable> where 1 <= it.size <= 12

fn Quotable.rows(self) -> List<Text> {
  var slots = @slots.sorted_by(slot => slot.0)
  slots.dedup_by(slot => slot.0)
  slots.map(((low, is_busy)) => "[{low}ms, {low + 1}ms) {if is_busy { 7 } else { 3 }}\n")
}

fn Quotable.is_counted(self) -> Bool { not @is_left_out and not @is_skipped }

// Compares the chart with every run of rows in every earlier one.
fn expected_repeat(earlier: [Quotable], chart: Quotable) -> Text? {
  if not chart.is_counted() { return none }
  rows = chart.rows()
  if earlier.find_where(other => other.is_counted() and other.rows() == rows) is some(at) {
    return "chart {at + 1}. Both are counted."
  }

  at = try earlier.find_where(
    other => other.is_counted() and other.rows().join("").contains(rows.join(""))
  )

  "part of chart {at + 1}. Both are counted."
}

fn numbers_where<T>(charts: [T], is_wanted: fn(T) -> Bool) -> List<Int> {
  List.filled_by(charts.size, at => at + 1).filter(number => is_wanted(charts[number - 1]))
}

// What the report says of each chart.
fn entries_of(text: Str, skipped: [Int]) -> List<Text> {
  report = merge([Message { source: none, text }], Settings { skipped: Set.of(skipped) })
  report.text.cut_text("\n\n").0.trim_end().split_text("\nChart ").map(entry => "{entry}")
}

fn check_repeats(charts: [Quotable]) {
  text = charts
    .map(
      chart => (if chart.is_left_out { "Cumulative\n" } else { "Mine\n" }) + chart.rows().join("")
    )
    .join("\n")
  entries = entries_of(text, numbers_where(charts, chart => chart.is_skipped))
  expect entries.size == charts.size
  for at, entry in entries {
    note: Text? = entry.trim_end().cut_text("\n  This repeats ").1
    expect note == expected_repeat(charts[..at], charts[at])
  }
}

test "a chart that repeats any run of rows names the earliest that has them" (charts: Quotables) {
  check_repeats(charts.map(chart => Quotable { ..chart, is_skipped: false }))
  if charts.any(chart => not chart.is_skipped) { check_repeats(charts) }
}

test "notes about lines come first, then the rest of a chart, and then a repeat" {
  report =
    report_on("0-1ms 3\n1-2ms 4\n\nmine\n0-1ms 5\nand here is what remains\n1-2ms 4\nno reply 2")
  expect report.text.lines()[3..6] == [
    "  line 8 was taken for chat, but may belong to this chart.",
    "  This may be the rest of chart 2.",
    "  This repeats part of chart 1. Both are counted.",
  ]
}

test "skipping a chart changes nothing that's said of the others" {
  // These share a scale, a unit or a title with a neighbor, or go on from one.
  text = each(
    "0-5ms ###\n5-9ms #\n\neach # = 10\n\n0-7ms ##\n7-9ms #",
    "0-5ms ###\n5-9ms #\neach # = 10\n\n0-7ms ##\n7-9ms #",
    "# = 5\n0-5ms ###\n5-9ms #\n\neach # = 10\n\n0-7ms ##\n7-9ms #",
    "Latency (s)\n0-1 3\n1-2 4\n\n0-5 1\n5-9 2",
    "Cumulative\n0-1s 3\n1-2s 4\n\n0-5s 1\n5-9s 2\nno reply 2",
    "0-1s 3\n1-2s 4\nand here are all the slow ones\n2-3s 1\n3-4s 2",
  )
  skipped = each(0..2)
  entries = entries_of(text, [skipped + 1])
  expect entries.size == 2 and entries[skipped].ends_with("): SKIPPED")
  expect entries[1 - skipped] == entries_of(text, [])[1 - skipped]
}

type Owner = ann | bob | cy
data Entry { server: Server, owner: Owner, fate: Fate }
type Entries = List<Entry> where 2 <= it.size <= 6

// Most charts are counted, so that there are often servers to compare.
table Fate             | is_left_out: Bool | is_skipped: Bool {
  counted              | false             | false
  counted_too          | false             | false
  counted_again        | false             | false
  left_out             | true              | false
  skipped              | false             | true
  left_out_and_skipped | true              | true
}

fn Entry.text(self) -> Text {
  server = Server { ..@server, telling: :stated, has_legend_below: true, medium: :plain }
  "{if @fate.is_left_out { "Cumulative\n" } else { "" }}{draw(server, draw_rows(server))}"
}

fn paste_of(entries: [Entry]) -> List<Message> {
  [Message { source: none, text: entries.map(entry => entry.text()).join("\n") }]
}

// `rows` are the percentiles in the report on the server's charts alone, and `times` are in order.
data Contender { name: Text, rows: List<Text>, times: List<Int> }

// Reads a line of the table.
fn Contender.bounds(self, at: Int) -> (Int, Int?) {
  words = @rows[at].words().list()
  (micros_at(words[3..]), words.find("most").map(most => micros_at(words[most + 1..])))
}

fn Contender.real(self, percent: Int) -> Int { @times[(@times.size * percent).ceil_div(100) - 1] }

fn in_millis(micros: Int) -> Text {
  if micros == 0 { "0" } else { "{micros / 1000} ms" }
}

// Words the verdicts as the report should, and checks each against the real times.
fn expected_verdicts(contenders: [Contender]) -> List<Text> {
  if contenders.size < 2 { return ["There aren't two servers to compare."] }

  var lines = List<Text>()
  for at, percent in [50, 90, 95, 99, 100] {
    label = ["median", "p90", "p95", "p99", "slowest"][at]
    before = lines.size
    for a in contenders {
      for b in contenders {
        (a_low, a_high) = a.bounds(at)
        (b_low, some(b_high)) = b.bounds(at) else continue
        if a_low < b_high { continue }

        real_gap = a.real(percent) - b.real(percent)
        expect real_gap > 0 and real_gap >= a_low - b_high
        var rest = "or more"
        if a_high is some(high) {
          expect real_gap <= high - b_low
          rest = "to {in_millis(high - b_low)}"
        }

        lines.push(
          "{label}: {a.name} is slower than {b.name} by {in_millis(a_low - b_high)} {rest}"
        )
      }
    }

    if lines.size == before { lines.push("{label}: can't tell") }
  }

  lines
}

// Cuts the message up by server, as people did by hand.
fn expected_comparison(entries: [Entry]) -> List<Text> {
  var owners = List<Owner>(), lines: List<Text> = ["By server:"], contenders = List<Contender>()
  for entry in entries {
    if not entry.fate.is_skipped { owners.push_unique(entry.owner) }
  }

  for owner in owners {
    numbers = numbers_where(entries, entry => entry.owner == owner and not entry.fate.is_skipped)
    listed = numbers.map(number => "{number}").join(", ")
    title = "{owner.name} (chart{if numbers.size > 1 { "s" } else { "" }} {listed})"
    if numbers.first_where(number => entries[number - 1].fate.is_left_out) is some(number) {
      lines.push("{title}: not compared, since chart {number} was left out")
      continue
    }

    own = numbers.map(number => entries[number - 1])
    alone = merge(paste_of(own), Settings {}).text.split_text("\n\n").list()
    if alone[alone.size - 1].starts_with("No request is certain") {
      lines.push("{title}: not compared, since no request is certain")
      continue
    }

    requests = alone[1].trim_prefix("Combined: ").trim_prefix("exactly ").cut_text(" from").0
    rows = alone[3].lines().map(line => "  {line}")
    lines.push("{title}: {requests}")
    lines.extend(rows)
    times = own.flat_map(entry => micros_of(entry.server)).sorted()
    contenders.push(Contender { name: owner.name, rows, times })
  }

  lines + [""] + expected_verdicts(contenders)
}

test "a comparison agrees with each server's own report, and with the real times" (
  entries: Entries,
) {
  if entries.all(entry => entry.fate.is_skipped) { return }

  settings = Settings { skipped: Set.of(numbers_where(entries, entry => entry.fate.is_skipped)) }
  var server_names = Map<Int, Text>()
  for at, entry in entries { server_names[at + 1] = entry.owner.name }

  usual = merge(paste_of(entries), settings)
  expect merge(paste_of(entries), Settings { ..settings, server_names, compares: true })
    == Report { ..usual, text: "{usual.text}\n{expected_comparison(entries).join("\n")}\n" }

  // The skipped charts might as well not have been pasted.
  rest = merge(paste_of(entries.filter(entry => not entry.fate.is_skipped)), Settings {})
  expect usual.charts_left_out == rest.charts_left_out
  expect usual.text.replace(", with {settings.skipped.size} skipped", "").cut_text("\n\n").1
    == rest.text.cut_text("\n\n").1
}

// A time of any length, which may end in zeros.
data Edge { leading: Leading, zeros: Zeros }
type Leading = Int where 1 <= it <= 9_999_999_999
type Zeros = Int where 0 <= it <= 8
type Edges = List<Edge> where 1 <= it.size <= 3
data Sketch { edges: Edges, count: Repeats, is_open: Bool }
type Sketches = List<Sketch> where 2 <= it.size <= 3

fn Sketch.text(self) -> Text {
  var edges = @edges.map(edge => edge.leading * 10.pow(edge.zeros)).sorted()
  edges.dedup()
  var text = "Mine\n0-{edges[0]}ns 1\n"
  for at in 1..edges.size { text.add("{edges[at - 1]}-{edges[at]}ns {@count}\n") }
  if @is_open { text.add("{edges[edges.size - 1]}ns+ {@count}\n") }
  text
}

// Parts a line into its times, in nanoseconds, and its other words.
fn times_and_words(line: Str) -> (List<Int>, List<Text>) {
  var times = List<Int>(), words = List<Text>()
  for word in line.words() {
    words.push(word)
    unit = ["ns", "us", "ms", "s"].find(word) else continue
    (whole, fraction) = words[words.size - 2].cut('.')
    times.push(number(whole + (fraction else "").pad_end(3 * unit, '0')))
    words.truncate(words.size - 2)
    words.push(if words.last() == "most" or words.last() == "to" { "HIGH" } else { "LOW" })
  }

  (times, words)
}

fn check_rounded_line(full: Str, rounded: Str, digits: Int) {
  (full_times, words) = times_and_words(full)
  (times, rounded_words) = times_and_words(rounded)
  expect rounded_words == words
  for at, end in words.filter(word => word == "LOW" or word == "HIGH") {
    step = 10.pow(max("{full_times[at]}".size - digits, 0))
    outward = if end == "LOW" { full_times[at] - times[at] } else { times[at] - full_times[at] }
    expect 0 <= outward < step and times[at] % step == 0
  }
}

test "rounding moves each bound and gap outward by less than a digit, and changes nothing else" (
  sketches: Sketches,
  digits: Digits,
) {
  pasted = [Message { source: none, text: sketches.map(sketch => sketch.text()).join("\n") }]
  full = merge(pasted, Settings { compares: true }).text
  rounded = merge(pasted, Settings { compares: true, digits }).text
  expect rounded.lines().size == full.lines().size and full.contains("By server:")
  for at, line in full.lines() {
    if line.contains("at least") or line.contains("is slower than") {
      check_rounded_line(line, rounded.lines()[at], digits)
    } else {
      expect rounded.lines()[at] == line
    }
  }
}
