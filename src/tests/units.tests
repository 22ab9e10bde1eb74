// The unit that a chart's times are read in, and the notes about other units nearby.
import server/scenarios { CommandResult, run_command }
import ../charts { Fallbacks }
import ../main { with_tool }
import ../times { Unit }
import ./pastes { doubts, outcomes, read_paste }

test "a heading only gives its unit to the chart below it" {
  expect outcomes("in ms;0-1 ## 4;1-2 # 2;;0-5 ## 3") == "6, no_unit on 5"
}

expect outcomes("0-1s 3;1-2s 1;times in seconds;;0-10 30;10-20 10") == "4, no_unit on 5"

// Returns where a chart that ends at 2 is taken to end, and the lines that are pointed out.
pub fn read_under(heading: Str, assumed: Unit) -> (Int?, List<Int>) {
  findings = read_paste("{heading}\n0-1 30\n1-2 10", Fallbacks { unit: assumed })
  (findings[0].chart()?.buckets().last()?.span.high, findings[0].doubtful_lines)
}

fn writings(unit: Unit) -> List<Text> {
  unit.spellings.words().list().flat_map(word => {
    cased: List<Text> = [word, word.upper_ascii(), word[..1].upper_ascii() + word[1..]]
    cased
  })
}

test "a unit in brackets outranks --unit, unless it may be a plural or a country" {
  unit = each(Unit.all)
  layout = each("Latency (U)", "Latency(U)", "Alpha[U]:", "(U)", "p99 ( U ) | count", "|(U)|n|")
  for word in writings(unit) {
    heading = layout.replace("U", word)
    if heading == "Latency(s)" or word is "NS" | "US" | "S" | "M" | "H" | "HR" { continue }
    expect read_under(heading, if unit == :ms { :s } else { :ms }) == (2 * unit.nanos, [])
  }
}

test "--unit never replaces a heading's unit in silence" {
  (unit, assumed) = (each(Unit.all), each(Unit.ms, :s))
  layout = each(
    "Latency(U)",
    "U | count",
    "U : count distribution",
    "elapsed U   count",
    "Response time, U",
    "Latency in U",
    "Latency/U",
    "Time U:",
    "Latency(U)\nfrom alpha",
  )

  // Outside brackets, a capital M is millions.
  for word in writings(unit).filter(word => word != "M") {
    found = read_under(layout.replace("U", word), assumed)
    expect found == (2 * unit.nanos, []) or (unit != assumed and found == (2 * assumed.nanos, [1]))
  }
}

test "words that only look like a unit aren't pointed out" {
  heading = each("Bob's count", "I'm back, for us", "Ms Lee's second server", "req/s", "last 5 min")
  expect read_under(heading, :ns) == (2, [])
}

expect doubts("Latency(s);0-500us 4;1-2 2;2-3s 1") == [1]

test "another unit is only pointed out to a chart that's read by --unit" {
  expect doubts("0-1 4;1-2 2;(seconds)") == [3]
  expect doubts("Latency (s);;from Ann;0-1 4;1-2 2") == [1]
  expect doubts("Latency (s);0-1 4;1-2 2") == []
  expect doubts("(ms);0-1 4;1-2 2;(s);0-5 3;5-9 1") == []
  expect doubts("0-1s 4;1-2s 2;In seconds:;;0-5 3") == []
  expect doubts("a few ms;0-1 4;1-2 2;;(s);0-5 3") == []
  expect doubts("a few seconds;0-1ms 4;1-2 2") == []
}

// Whether the last chart, which ends at 20 ms, is read so or has some line pointed out.
fn is_in_millis_or_doubted(message: Str) -> Bool {
  last = read_paste(message, Fallbacks { unit: :ms }).last() else return false
  chart = last.chart() else return false
  chart.buckets().last()?.span.high == 20_000_000 or not last.doubtful_lines.is_empty()
}

test "another unit nearby never changes a chart's times in silence" {
  rival = each("Test duration (s): 60", "uptime_seconds 5000", "Window (s)", "times in seconds")
  rows = "0-10 30;10-20 10"
  expect is_in_millis_or_doubted(
    each(
      "Latency (ms);{rival};{rows}",
      "{rival};Latency (ms);{rows}",
      "Latency (ms);{rival};;{rows}",
      "0-1 3;1-2 1;{rival};;{rows}",
      "0-1 3;1-2 1;{rival};;```;{rows}",
      "0-1 3;1-2 1;{rival};;Latency (ms);{rows}",
    )
  )
}

test "chat doesn't set a chart's unit" with scenarios {
  input = "it hung for a few seconds last night\n0-10 ### 30\n10-20 # 10"
  with_tool(() => {
    refused = run_command("", input: input)
    expect refused.exit_code == 1 and refused.stdout.contains("line 2: the times have no unit")

    result = run_command("--unit ms", input: input)
    expect result.exit_code == 0
    expect result.stdout.starts_with(
      "Chart 1 (lines 2-3): 40 requests as printed, in rows from 0 to 20 ms\n"
        + "  line 1 was taken for chat, but may belong to this chart.\n"
    )
  })
}

test "--unit doesn't override a unit in brackets, and a plural is pointed out" with scenarios {
  input = """
    Latency(us)
    0-500 40
    500-1000 10

    Time (Sec)
    0-1 3
    1-2 2

    Latency(s)
    0-1 20
    1-2 5
    """
  expected = """
    Chart 1 (lines 2-3): 50 requests as printed, in rows from 0 to 1 ms
    Chart 2 (lines 6-7): 5 requests as printed, in rows from 0 to 2 s
    Chart 3 (lines 10-11): 25 requests as printed, in rows from 0 to 2 ms
      line 9 was taken for chat, but may belong to this chart.

    Combined: exactly 80 requests from 3 charts

       0 to 500 us  40 to 63  |####################????????????
    500 us to 1 ms  10 to 33  |#####????????????
      1 ms to 2 ms    5 to 8  |###?
       2 ms to 1 s    0 to 3  |??
        1 s to 2 s         2  |#
    Each # is 2 requests, rounded up. A ? is the same, for requests that may be in that row.

    median   at least 0    at most 500 us
    slowest  at least 1 s  at most 2 s

    """
  with_tool(() => {
    expect run_command("--unit ms -p 50,100", input: input) == CommandResult { stdout: expected }
  })
}
