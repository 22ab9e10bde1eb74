// Lines that can't be read as rows but may be some, which mustn't be lost in silence.
import server/scenarios { CommandResult, run_command }
import ../main { with_tool }
import ../problems { Problem }
import ./pastes { doubts, is_reported, outcomes, read_paste }

test "a slowest row that's labeled with words is never lost, even with an empty bar" {
  label = each("greater than 20ms", "20ms and slower", "longer", "timed out", "Too slow", "+Inf")
  expect outcomes("0-10ms |### 30;10-20ms |# 10;{label} | 2") == "unreadable_row on 3"
  expect outcomes("0-10ms ### 30;10-20ms # 10;{label} 2") == "unreadable_row on 3"
  expect outcomes("0-10ms ### 30;;10-20ms # 10;;{label}: 2") == "unreadable_row on 5"
  expect outcomes("{label} | 2;10-20ms |# 10;0-10ms |### 30") == "unreadable_row on 1"
  expect outcomes("# = 10;0-10ms ###;10-20ms #;{label}") == "unreadable_row on 4"
  expect outcomes("# = 10;### 0-10ms;## 10-20ms;# {label}") == "unreadable_row on 4"
  expect outcomes("0-10ms | 30;10-20ms | 10;;{label} | 2") == "40, unreadable_row on 4"
}

test "a table's last row is never lost, whatever its label" {
  label = each("no reply", "dropped", "超时", "5000")
  expect outcomes("| 0-10ms | 30 |;| 10-20ms | 10 |;| {label} | 2 |") == "unreadable_row on 3"
}

test "headings and summaries don't get a chart left out" {
  text = each("server 2", "total: 40", "| Total | 40 |", "p99: 18ms", "last 24h", "more later")
  expect outcomes("{text};0-10ms 30;10-20ms 10;{text}") == "40"
  expect outcomes("Alpha | 2027;0-10ms 30;10-20ms 10") == "40"
}

test "a remark is only taken for a row if the row above it has no count" {
  expect outcomes("0-10ms ### 30;10-20ms # 10;too slow!") == "40"
  expect outcomes("# = 10;0-10ms ###;10-20ms #;too slow!") == "unreadable_row on 4"
}

expect outcomes("0-10ms #### 40;10-20ms ####;   45") == "unreadable_row on 3"

expect outcomes("0-10ms | 30;10-20ms | 10;> max | 2") == "unreadable_row on 3"

test doubts {
  "0-1ms 4;1-2ms 2;no reply 3"           => [3]
  "0-1ms 4;1-2ms 2;-------;no reply 3"   => [4]
  "0-1ms 4;1-2ms 2;;timeouts: 3"         => [4]
  "0-1ms 4;1-2ms 2;too slow"             => [3]
  "# = 5;0-1ms ##;1-2ms #;...;90-100ms"  => [4]
  "<a> 0-1ms 4;<b> 7 here;<a> dropped 3" => [3]
  "instant 3;1-2ms 4;2-3ms 2"            => [1]
  "no reply 3;1-2ms 4;0-1ms 2"           => [1]
  "server 2;0-1ms 4;1-2ms 2"             => []
  "0-1ms 4;1-2ms 2;;server 2;0-5ms 3"    => []
  "0-1ms 4;1-2ms 2;total: 6"             => []
  "0-1ms 4;1-2ms 2;thanks;see you at 5"  => []
  "0-1ms ##;1-2ms #;p99: 2ms"            => []
  "0-1ms ##;1-2ms #;how is that for you" => []
  "0-1ms ##;1-2ms #;<bo> wow"            => []
  "0-1ms 4;1-2ms 2;Total requests: 6"    => []
  "0-1ms ##;1-2ms #;each # = 5"          => []
}

expect doubts("# = 10;0-10ms ####;10-20ms ##;no reply") == [4]

test "a last row that's laid out like the others is reported, whatever its label" {
  label = each(
    "no reply",
    "dropped",
    "<timeout>",
    "<none>",
    "<no reply>",
    "[lost]",
    "n/a",
    "max+",
    "> max",
    ">p99",
    "max exceeded",
    "**no reply**",
    "超时",
  )

  layout = each(
    "L ## 2",
    "L:## 2",
    "L |## 2",
    "L | 2",
    "L 2",
    "L ##",
    "L:##",
    "L:#",
    "L |",
    "L",
    "## L",
    "## L 2",
    "L 5%",
  )

  rows = ["0-10ms", "10-20ms", label].map(text => layout.replace("L", text))
  prefix = each("", "<ann> ")
  first = if layout.has('#') or layout.has('2') { rows[0] } else { "{rows[0]} ###" }
  expect is_reported("{prefix}# = 1;{prefix}{first};{prefix}{rows[1]};{prefix}{rows[2]}", 4)
}

test "the rest of a wrapped bar is reported, even past a blank line" {
  expect is_reported("# = 10;0-10ms ##;;10-20ms ####;;###", 6)
}

type Word = no | reply | dropped | server | slower | than | out | n | ms | requests | longer

test "a count below a chart is never passed over in silence" (words: List<Word>, count: u16) {
  label = words.map(word => word.name).join(" ")
  for line in ["{label} {count}", "{label}: ({count})", "{label} | {count}", "{count} {label}"] {
    // "5 ms" is a time, and not a count.
    if line.starts_with("{count} ms") { continue }
    message = "0-10ms ### 30;10-20ms # 10;{line}"
    expect outcomes(message) != "40" or doubts(message) == [3]
  }
}

test "a line that may be one more row is pointed out" with scenarios {
  with_tool(() => {
    result = run_command("", input: "0-5ms 3\n5-9ms 1\nno reply 2")
    expect result.exit_code == 0
    expect result.stdout.lines()[1] == "  line 3 was taken for chat, but may belong to this chart."
  })
}

test "a chart whose bars are of an unknown mark is never passed over" {
  mark = each("+", "▒", "=", "x", "o", "O", "~", "%", "$", "^", ">", "/", "!", "●", "▪", "━", "🟩")
  (long, short) = (mark.repeat(4), mark.repeat(2))
  rows = each(
    "0-10ms {long};10-20ms {short}",
    "0-10ms {long} 40;10-20ms {mark} 10",
    "[0, 10) |{long};[10, 20) |{short}",
    "{long} 0-10ms;{short} 10-20ms",
    "0-10ms {long} 40",
  )

  expect outcomes("{rows};;0-5ms 3;5-9ms 2") == "unreadable_row on 1, 5"
}

test "one bar of an unknown mark leaves out the chart that it's in" {
  bar = each("+", "▒▒", "oo", "🟩 7")
  expect outcomes("# = 10;0-10ms ###;10-20ms #;20-30ms {bar}") == "unreadable_row on 4"
}

expect outcomes("[12:01] ann: 0-10ms 30;[12:01] ann: 10-20ms 10") == "unreadable_row on 1"
expect outcomes("### 10ms;# 20ms") == "unreadable_row on 1"

test "a chart is read or reported, whatever stands in front of its rows" {
  prefix = each(
    "",
    "ann: ",
    "[12:01] ann: ",
    "Ann Lee, 12:01 PM ",
    "latency bucket ",
    "// ",
    "> <ann> ",
    "Jan 08 12:01:33 alpha stats[412]: ",
  )

  (first, second) = each(
    ("0-10ms 30", "10-20ms 10"),
    ("0-10 | 30", "10-20 | 10"),
    ("[0, 10) 30 (75%)", "[10, 20) 10 (25%)"),
    ("<10ms: 30 requests", "10ms+: 10 requests"),
    ("0-10ms:###", "10-20ms:#"),
    ("### 10ms", "# 20ms"),
    ("### 10", "# 20"),
    ("0.1:###", "0.2:#"),
  )

  message = "0-5ms 3;5-9ms 1;;thanks;;{prefix}{first};{prefix}{second}"
  expect outcomes(message) == "4, 40" or is_reported(message, 6)
}

test "two lines of chat with ranges in them are no chart, unless each has a whole number too" {
  expect outcomes("I see 10-20ms on web2;and I see 30-40ms on web3") == ""
  expect outcomes("I see 10-20ms on server 2;;and I see 30-40ms on server 3") == ""
  expect outcomes("I see 10-20ms on server 2;and I see 30-40ms on server 3")
    == "unreadable_row on 1"
  expect outcomes("# Week 2;## Server 3;0-5ms 3;5-9ms 1") == "4"
}

// The last line of each chart that's left out as unreadable from the first of `rows`, which are
// pasted between two charts that can be read.
fn unreadable_extents(rows: [Text]) -> List<Int> {
  findings = read_paste("0-5ms 3\n\nbeta\n{rows.join("\n")}\n\nmine\n0-5ms 4")
  expect findings.filter_map(finding => finding.chart()).size == 2
  findings
    .filter(finding => finding.outcome == :left_out(Problem { line: 4, reason: :unreadable_row }))
    .map(finding => finding.last_line)
}

test "lines with a number and then a bar are a chart, whatever the mark" {
  layout = each(
    "N |B 40",
    "N |B",
    "N: B (40)",
    "N  40  B",
    "N [40] |B|",
    "| N | B | 25% |",
    "bucket N |B 40 ok",
    "* N |B 40",
  )

  for mark in "=+-.:|/!?_~^%$&><xXoO#*▒░·●━🟩".chars {
    rows = [("0.5", 8), ("200", 4), ("1,000", 5)].map(
      ((number, marks)) => layout.replace("N", number).replace("B", "{mark}".repeat(marks))
    )
    expect unreadable_extents(rows) == [6]
  }
}

test "a bar of one mark is a bar too" {
  layout = each("N |B 40", "N: B 40", "N  40  B", "bucket N |B 40 ok", "bucket N: B 40")
  for mark in "=+-~ox#▒🟩".chars {
    rows = [("100", 4), ("200", 1), ("300", 1)].map(
      ((number, marks)) => layout.replace("N", number).replace("B", "{mark}".repeat(marks))
    )
    expect unreadable_extents(rows) == [6]
  }
}

expect outcomes("server 1 = 40;server 2 = 50") == ""

table Wording | pattern: Str {
  count_first | "C requests in R"
  labeled     | "fast (R): C ok"
  joined      | "tier R:C ok"
  word_first  | "alpha R C"
  sentence    | "We answered C of them within R, I think."
  table_row   | "| C | cached | R | fine |"
}

table Stretch | written: Str {
  dashed      | "100-200ms"
  worded      | "0.5 s to 1 s"
  bracketed   | "[10, 20) ms"
  half_open   | "(10ms, 20ms]"
  below       | "<10µs"
  above       | "500ms+"
}

type Sentences = List<(Wording, Stretch, u16)> where 2 <= it.size <= 4

test "lines with a range and a whole number are a chart, however they're worded" (
  sentences: Sentences,
) {
  rows = sentences.map(((wording, range, count)) => {
    wording.pattern.replace("C", Int(count).with_commas()).replace("R", range.written)
  })

  expect unreadable_extents(rows) == [3 + rows.size]
}

test "a chart whose rows can't be read is left out, and doesn't vanish" with scenarios {
  input = """
    0-10ms ### 30

    beta, latency (ms)
    100 |======== 40
    200 |==== 20
    900 |== 10

    gamma
    40 requests in 100-200ms
    20 requests in 200-900ms
    """
  expected = """
    Chart 1 (line 1): 30 requests as printed, in rows from 0 to 10 ms
    Chart 2 (lines 4-6): LEFT OUT
      line 4: this looks like a row, but it can't be read
    Chart 3 (lines 9-10): LEFT OUT
      line 9: this looks like a row, but it can't be read

    Combined: exactly 30 requests from only 1 of 3 charts

    0 to 10 ms  30  |##############################
    Each # is 1 request, rounded up.

    median   at least 0  at most 10 ms
    slowest  at least 0  at most 10 ms

    """
  with_tool(() => {
    expect run_command("-p 50,100", input: input)
      == CommandResult { exit_code: 1, stdout: expected, stderr: "histmerge: left out 2 charts\n" }
  })
}
