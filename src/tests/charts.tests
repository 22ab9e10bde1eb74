// Finding the charts in a paste: where each begins and ends, and what times its rows cover.
import server/scenarios { CommandResult, run_command }
import ../main { alpha, with_tool }
import ./pastes { charts_in, doubts, outcomes, read_paste }

test outcomes {
  "hello"                                   => ""
  "mine:\r;0-1ms ## 4\r;1-2ms # 2\r;and hers:;0-5s 3" => "6, 3"
  "0-1ms ## 4;;1-2ms # 2"                   => "6"
  "0-1ms ## 4;1-2ms # 2k;2-3ms # 2;;0-5s 3" => "unreadable_row on 2, 3"
  "0-1ms ##;###;1-2ms #"                    => "unreadable_row on 2"
}

type Part = row(low: Step) | worded_row | odd_bar | legend | chat | ruled_line | blank
type Step = Int where 0 <= it <= 5
type Voice = nobody | ann | bo | quoted
type Jumble = List<(Voice, Part)> where it.size <= 12

// Each row's count is its line's number, so that it can be traced.
fn write_part(voice: Voice, part: Part, number: Int) -> Text {
  prefix = match voice {
    :nobody => ""
    :ann | :bo => "<{voice.name}> "
    :quoted => "> "
  }

  prefix + match part {
    :row(low) => "{low}-{low + 1}ms ## {number}"
    :worded_row => "timed out | {number}"
    :odd_bar => "7-8ms ++ {number}"
    :legend => "each # = 5"
    :chat => "here you go"
    :ruled_line => "-----"
    :blank => ""
  }
}

test "however lines are jumbled, each row is counted once or is in a chart that's left out" (
  jumble: Jumble,
) {
  written = List.filled_by(jumble.size, at => write_part(jumble[at].0, jumble[at].1, at + 1))
  findings = read_paste(written.join("\n"))
  counted = findings.filter_map(finding => finding.chart()).flat_map(chart => chart.rows)
  left_out = findings.filter(finding => finding.chart() is none)
  for at, (_, part) in jumble {
    times_counted = counted.count(row => row.printed == at + 1)
    is_reported = left_out.any(finding => finding.first_line <= at + 1 <= finding.last_line)
    match part {
      :row(_) => expect times_counted == 1 or (times_counted == 0 and is_reported)
      :worded_row | :odd_bar => expect times_counted == 0 and is_reported
      :legend | :chat | :ruled_line | :blank => expect times_counted == 0
    }
  }
}

test "bcc's rows go on for one more unit, in the unit of their column" with scenarios {
  input = """
         usecs               : count     distribution
             0 -> 1          : 0        |                    |
             2 -> 3          : 5        |**                  |
             4 -> 7          : 40       |********************|
             8 -> 15         : 10       |*****               |

    """
  expected = """
    Chart 1 (lines 2-5): 55 requests as printed, in rows from 0 to 16 us

    Combined: exactly 55 requests from 1 chart

     2 us to 4 us   5  |#####
     4 us to 8 us  40  |########################################
    8 us to 16 us  10  |##########
    Each # is 1 request, rounded up.

    median   at least 4 us  at most 8 us
    slowest  at least 8 us  at most 16 us

    """
  with_tool(() => {
    expect run_command("-p 50,100", input: input) == CommandResult { stdout: expected }
  })
}

test "vegeta's rows are read, and their percentages ignored" with scenarios {
  input = """
    Bucket           #   %       Histogram
    [0s,     10ms]   60  60.00%  ############
    [10ms,   50ms]   30  30.00%  ######
    [50ms,   +Inf]   10  10.00%  ##

    """
  expected = """
    Chart 1 (lines 2-4): 100 requests as printed, in rows from 0 up

    Combined: exactly 100 requests from 1 chart

        0 to 10 ms  60  |##############################
    10 ms to 50 ms  30  |###############
     50 ms or more  10  |#####
    Each # is 2 requests, rounded up.

    median   at least 0      at most 10 ms
    slowest  at least 50 ms  no upper bound

    """
  with_tool(() => {
    expect run_command("-p 50,100", input: input) == CommandResult { stdout: expected }
  })
}

test "rows that all end in 9 go on, even with the row between them omitted" with scenarios {
  input = """
    0-9ms ### 30
    20-29ms # 10
    """
  expected = """
    Chart 1 (lines 1-2): 40 requests as printed, in rows from 0 to 30 ms

    Combined: exactly 40 requests from 1 chart

        0 to 10 ms  30  |##############################
    10 ms to 20 ms   0  |
    20 ms to 30 ms  10  |##########
    Each # is 1 request, rounded up.

    median   at least 0      at most 10 ms
    slowest  at least 20 ms  at most 30 ms

    """
  with_tool(() => {
    expect run_command("-p 50,100", input: input) == CommandResult { stdout: expected }
  })
}

test "rows that end in 9 and share an edge end where they say" with scenarios {
  input = """
    0-9ms ### 30
    9-19ms # 10

    0-9ms ## 20
    9-19ms # 10
    """
  expected = """
    Chart 1 (lines 1-2): 40 requests as printed, in rows from 0 to 19 ms
    Chart 2 (lines 4-5): 30 requests as printed, in rows from 0 to 19 ms

    Combined: exactly 70 requests from 2 charts

        0 to 9 ms  50  |#########################
    9 ms to 19 ms  20  |##########
    Each # is 2 requests, rounded up.

    median   at least 0     at most 9 ms
    slowest  at least 9 ms  at most 19 ms

    """
  with_tool(() => {
    expect run_command("-p 50,100", input: input) == CommandResult { stdout: expected }
  })
}

test "how a chart's rows are ruled, and which of them name a unit, changes nothing" {
  rule = each("", "-----;", "+---+---+;", "=====;", "|---|---|;", "├───┼───┤;", "...;", "…;", "~;")
  ranges = [
    each("0-0.1", "0-100ms"),
    each("0.1-0.5", "100-500ms"),
    each("0.5-1", "500ms-1s"),
    "1-2",
  ]

  rows = List.filled_by(ranges.size, at => "{ranges[at]} {"#".repeat(at)};{rule}").join("")
  expect charts_in("Latency (s);# = 10;{rule}{rows}")
    == charts_in("# = 10;0-0.1s;0.1-0.5s #;0.5-1s ##;1-2s ###")
}

test "a ruled line still parts two charts" {
  rule = each("-----", "...")
  expect outcomes("0-1ms 4;1-2ms 2;{rule};{each(0, 1)}-5ms 3") == "6, 3"
  expect outcomes("<1ms 4;<2ms 2;{rule};<5ms 2;<9ms 1") == "6, 3"
  expect outcomes("0-1ms 4;1-2ms 2k;{rule};0-5ms 3") == "unreadable_row on 2, 3"
}

test "dots that may stand for rows are pointed out" {
  dots = each("...", "…", "[...]", ". . .")
  expect doubts("0-1ms 4;{dots};8-9ms 2") == [2]
  expect doubts("0-1ms 4;1-2ms 2;{dots}") == [3]
  expect doubts("{dots};7-8ms 4;8-9ms 2") == [1]
  expect doubts("{dots};0-1ms 4;1-2ms 2;;{dots}") == []
}

test "a table with a line under each row is one chart, in its heading's unit" with scenarios {
  input = "Latency (s)\n+-----+---+\n| 0-1 | 5 |\n+-----+---+\n| 1-2 | 3 |\n+-----+---+"
  with_tool(() => {
    expect run_command("--unit ms", input: input).stdout.lines()[..2]
      == ["Chart 1 (lines 3-5): 8 requests as printed, in rows from 0 to 2 s", ""]
  })
}

test "a chart in two pieces keeps its heading" with scenarios {
  input = """
    Response time (s)
    0-1 ### 30
    1-2 # 10

    2-3 # 10
    3-4 # 10
    """
  expected = """
    Chart 1 (lines 2-6): 60 requests as printed, in rows from 0 to 4 s

    Combined: exactly 60 requests from 1 chart

      0 to 1 s  30  |##############################
    1 s to 2 s  10  |##########
    2 s to 3 s  10  |##########
    3 s to 4 s  10  |##########
    Each # is 1 request, rounded up.

    median   at least 0    at most 1 s
    slowest  at least 3 s  at most 4 s

    """
  with_tool(() => {
    expect run_command("--unit ms -p 50,100", input: input) == CommandResult { stdout: expected }
  })
}

test "a chart that may be the rest of another is pointed out" with scenarios {
  input = """
    Response time (s)
    0-1 ### 30
    1-2 # 10
    and here are all the slow ones
    2-3 # 10
    3-4 # 10
    """
  expected = """
    Chart 1 (lines 2-3): 40 requests as printed, in rows from 0 to 2 s
    Chart 2 (lines 5-6): 20 requests as printed, in rows from 2 ms to 4 ms
      This may be the rest of chart 1.

    Combined: exactly 60 requests from 2 charts

       0 to 3 ms  10 to 40  |##########??????????????????????????????
    3 ms to 4 ms  10 to 40  |##########??????????????????????????????
     4 ms to 1 s   0 to 30  |??????????????????????????????
      1 s to 2 s        10  |##########
    Each # is 1 request, rounded up. A ? is the same, for requests that may be in that row.

    median   at least 0    at most 1 s
    slowest  at least 1 s  at most 2 s

    """
  with_tool(() => {
    expect run_command("--unit ms -p 50,100", input: input) == CommandResult { stdout: expected }
  })
}

test "a quoted chart is read without its quotation marks" {
  expect outcomes("> 1 # = 10;> 0-1ms ##;> > 1ms #;I agree") == "12-48"
  expect outcomes("0-1ms 4;> 1ms 2;> a quote") == "unreadable_row on 2"
}

test "a quoted copy of a chart is counted, and pointed out" with scenarios {
  with_tool(() => {
    stdout = run_command("alpha -", input: "> " + alpha.replace("\n", "\n> ")).stdout
    expect stdout.contains("  This repeats chart 1. Both are counted.\n\nCombined: exactly 240 ")
  })
}

test "a quotation of some of a chart's rows is counted, and pointed out" with scenarios {
  input = """
    0-10ms ### 30
    10-20ms # 10
    20-50ms # 10

    ann wrote:
    > 10-20ms # 10
    > 20-50ms # 10
    that looks slow
    """
  expected = """
    Chart 1 (lines 1-3): 50 requests as printed, in rows from 0 to 50 ms
    Chart 2 (lines 6-7): 20 requests as printed, in rows from 10 ms to 50 ms
      This repeats part of chart 1. Both are counted.

    Combined: exactly 70 requests from 2 charts

        0 to 10 ms  30  |##############################
    10 ms to 20 ms  20  |####################
    20 ms to 50 ms  20  |####################
    Each # is 1 request, rounded up.

    median   at least 10 ms  at most 20 ms
    slowest  at least 20 ms  at most 50 ms

    """
  with_tool(() => {
    expect run_command("-p 50,100", input: input) == CommandResult { stdout: expected }
  })
}
