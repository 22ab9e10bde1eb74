import ./tests/pastes { charts_in, doubts, is_reported, outcomes, read_paste }

test outcomes {
  "hello"                                   => ""
  "mine:\r;0-1ms ## 4\r;1-2ms # 2\r;and hers:;0-5s 3" => "6, 3"
  "0-1ms ## 4;;1-2ms # 2"                   => "6"
  "0-1ms ## 4;1-2ms # 2k;2-3ms # 2;;0-5s 3" => "unreadable_row on 2, 3"
  "0-1ms ##;###;1-2ms #"                    => "unreadable_row on 2"
  "> 1 # = 10;> 0-1ms ##;> > 1ms #;I agree" => "12-48"
  "0-1ms 4;> 1ms 2;> a quote"               => "unreadable_row on 2"
}

test "how a chart's rows are ruled, and which of them name a unit, changes nothing" {
  rule = each("", "-----;", "+---+---+;", "=====;", "|---|---|;", "├───┼───┤;", "...;", "…;", "~;")
  ranges = [
    each("0-0.1", "0-100ms"),
    each("0.1-0.5", "100-500ms"),
    each("0.5-1", "500ms-1s"),
    "1-2",
  ]

  rows = List.filled_by(ranges.size, at => "{ranges[at]} {"#".repeat(at)};{rule}").join("")
  expect charts_in("Latency (s);# = 10;{rule}{rows}")
    == charts_in("# = 10;0-0.1s;0.1-0.5s #;0.5-1s ##;1-2s ###")
}

test "a ruled line still parts two charts" {
  rule = each("-----", "...")
  expect outcomes("0-1ms 4;1-2ms 2;{rule};{each(0, 1)}-5ms 3") == "6, 3"
  expect outcomes("<1ms 4;<2ms 2;{rule};<5ms 2;<9ms 1") == "6, 3"
  expect outcomes("0-1ms 4;1-2ms 2k;{rule};0-5ms 3") == "unreadable_row on 2, 3"
}

test "dots that may stand for rows are pointed out" {
  dots = each("...", "…", "[...]", ". . .")
  expect doubts("0-1ms 4;{dots};8-9ms 2") == [2]
  expect doubts("0-1ms 4;1-2ms 2;{dots}") == [3]
  expect doubts("{dots};7-8ms 4;8-9ms 2") == [1]
  expect doubts("{dots};0-1ms 4;1-2ms 2;;{dots}") == []
}

type Part = row(low: Step) | worded_row | odd_bar | legend | chat | ruled_line | blank
type Step = Int where 0 <= it <= 5
type Voice = nobody | ann | bo | quoted
type Jumble = List<(Voice, Part)> where it.size <= 12

// Each row's count is its line's number, so that it can be traced.
fn write_part(voice: Voice, part: Part, number: Int) -> Text {
  prefix = match voice {
    :nobody => ""
    :ann | :bo => "<{voice.name}> "
    :quoted => "> "
  }

  prefix + match part {
    :row(low) => "{low}-{low + 1}ms ## {number}"
    :worded_row => "timed out | {number}"
    :odd_bar => "7-8ms ++ {number}"
    :legend => "each # = 5"
    :chat => "here you go"
    :ruled_line => "-----"
    :blank => ""
  }
}

test "however lines are jumbled, each row is counted once or is in a chart that's left out" (
  jumble: Jumble,
) {
  written = List.filled_by(jumble.size, at => write_part(jumble[at].0, jumble[at].1, at + 1))
  findings = read_paste(written.join("\n"))
  counted = findings.filter_map(finding => finding.chart()).flat_map(chart => chart.rows)
  left_out = findings.filter(finding => finding.chart() is none)
  for at, (_, part) in jumble {
    times_counted = counted.count(row => row.printed == at + 1)
    is_reported = left_out.any(finding => finding.first_line <= at + 1 <= finding.last_line)
    match part {
      :row(_) => expect times_counted == 1 or (times_counted == 0 and is_reported)
      :worded_row | :odd_bar => expect times_counted == 0 and is_reported
      :legend | :chat | :ruled_line | :blank => expect times_counted == 0
    }
  }
}
