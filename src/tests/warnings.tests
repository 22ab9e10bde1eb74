// Charts that aren't plain counts and linear bars, as their words or their rows show.
import server/scenarios { CommandResult, run_command }
import ../main { with_tool }
import ./pastes { doubts, outcomes, read_paste }

expect outcomes("Cumulative (ms);0-10 ### 30;10-20 #### 40") == "cumulative on 1"

expect outcomes("xenon cumulative;0-10ms 20;10-20ms 21") == "cumulative on 1"

test "a chart that says its numbers aren't plain counts is left out, wherever it says so" {
  (words, reason) = each(
    ("cumulative", "cumulative"),
    ("Running total", "cumulative"),
    ("CDF", "cumulative"),
    ("log scale", "log_scale"),
    ("logarithmic bars", "log_scale"),
    ("counts in thousands", "rounded_counts"),
    ("thousands", "rounded_counts"),
    ("x1000", "rounded_counts"),
  )

  bars = "0-10ms ###;10-20ms ####"
  expect outcomes("Latency ({words});# = 10;{bars}") == "{reason} on 1"
  expect outcomes("# = 10 ({words});;Here's mine;{bars}") == "{reason} on 1"
  expect outcomes("# = 10;{bars};({words})") == "{reason} on 4"
  expect outcomes("# = 10;{bars};({words});;0-5ms 3") == "{reason} on 4, 3"
  expect outcomes("0-5ms 3;5-9ms 1;Mine ({words}):;# = 10;{bars}") == "4, {reason} on 3"
}

test "a chart isn't left out for words that don't change its counts" {
  text = each(
    "non-cumulative",
    "These are not cumulative",
    "is yours cumulative?",
    "from the log",
    "we have thousands of users",
    "log scale",
  )

  expect outcomes("{text};0-10ms ### 30;10-20ms #### 40") == "70"
}

table Topic | words: Str      | reason: Str {
  adding    | "cumulative"    | "cumulative"
  totaling  | "running total" | "cumulative"
  bending   | "log scale"     | "log_scale"
  rounding  | "in thousands"  | "rounded_counts"
}

table Sentence | pattern: Str               | warns: Bool {
  statement    | "Mine is W."               | true
  exclamation  | "oh, it's W!"              | true
  aside        | "(It was W...)"            | true
  after_name   | "Xenon W."                 | true
  after_accent | "On Ménon W."              | true
  question     | "Is yours W?"              | false
  long_one     | "was v1.2 on a.org W too?" | false
  denial       | "Ours isn't W."            | false
  other_denial | "Not W!"                   | false
  chat         | "It's from last night."    | false
  request      | "Can anyone compare?"      | false
  doubt        | "Maybe not."               | false
}

type Remarks = List<Sentence> where it.size <= 4

test "a line warns just when one of its sentences does" (topic: Topic, remarks: Remarks) {
  line = remarks.map(sentence => sentence.pattern.replace("W", topic.words)).join(" ")
  warns = remarks.any(sentence => sentence.warns)
  expect outcomes("{line};# = 1;0-10ms ##;10-20ms ###")
    == if warns { "{topic.reason} on 1" } else { "5" }
}

test "a sentence may end with no space after it, or with a question in brackets" {
  line = each("Cumulative.Anyone?", "Cumulative (ok?)", "Cumulative (ok?) Anyone?", "**CDF.** Ok?")
  expect outcomes("{line};0-10ms 20;10-20ms 21") == "cumulative on 1"
}

test "a question only cancels a warning in its own sentence" with scenarios {
  input = """
    Cumulative counts from last night. Can anyone compare?
    0-10ms ## 20
    10-20ms ## 21
    20-30ms ## 22

    Here is mine. Was yours really cumulative?
    0-10ms #### 40
    10-20ms # 10
    """
  expected = """
    Chart 1 (lines 2-4): LEFT OUT
      line 1: this says that the chart is cumulative
    Chart 2 (lines 7-8): 50 requests as printed, in rows from 0 to 20 ms

    Combined: exactly 50 requests from only 1 of 2 charts

        0 to 10 ms  40  |########################################
    10 ms to 20 ms  10  |##########
    Each # is 1 request, rounded up.

    median   at least 0      at most 10 ms
    slowest  at least 10 ms  at most 20 ms

    """
  with_tool(() => {
    expect run_command("-p 50,100", input: input)
      == CommandResult { exit_code: 1, stdout: expected, stderr: "histmerge: left out 1 chart\n" }
  })
}

type Filler = blank | chat | ruled_line | fence | someone_else
type Fillers = List<Filler> where it.size <= 6

fn write_fillers(prefix: Str, fillers: [Filler]) -> Text {
  fillers
    .map(filler => match filler {
      :blank => ";"
      :chat => "{prefix}this is from alpha;"
      :ruled_line => "{prefix}-----;"
      :fence => "{prefix}```;"
      :someone_else => "<bo> nice;"
    })
    .join("")
}

test "words that would leave a chart out are reported however far above it they are" (
  fillers: Fillers,
  is_logged: Bool,
  follows_chart: Bool,
) {
  prefix = if is_logged { "<ann> " } else { "" }
  start = if follows_chart { "{prefix}0-5ms 3;{prefix}5-8ms 1;;" } else { "" }
  number = if follows_chart { 4 } else { 1 }
  rows = "{prefix}0-10ms ### 30;{prefix}10-20ms ####"
  for title in ["Cumulative", "counts in thousands", "Log scale:"] {
    message = "{start}{prefix}{title};{write_fillers(prefix, fillers)}{rows}"
    findings = read_paste(message)
    expect match findings[findings.size - 1].outcome {
      :read(_) => findings[findings.size - 1].doubtful_lines == [number]
      :left_out(problem) => problem.line == number
      :skipped => false
    }
  }
}

test "a title is pointed out to the next chart, unless it belongs to the chart before" {
  rows = "0-10ms ### 30;10-20ms #### 40"
  expect doubts("CDF;;in thousands;;from alpha;{rows};;from beta;{rows}") == [1, 3]
  expect doubts("log scale;;not cumulative;;from alpha;{rows}") == []
  expect doubts("{rows};(cumulative);;from beta;{rows}") == []
  expect doubts("{rows};Cumulative:;;from beta;{rows}") == [3]
  expect doubts("{rows};;# = 10 (cumulative);;from beta;# = 10;{rows}") == []
  expect doubts("<bo> 0-5ms 3;<bo> that is cumulative;<ann> 0-5ms 4") == []
  expect doubts("<ann> CDF;<ann>;<ann> from alpha;<bo> 0-5ms 3;<ann> 0-5ms 4") == [1, 1]
}

test "a title further up is pointed out" with scenarios {
  input = """
    Cumulative

    from alpha

    0-1ms ### 30
    1-2ms #### 40
    """
  expected = """
    Chart 1 (lines 5-6): 70 requests as printed, in rows from 0 to 2 ms
      line 1 was taken for chat, but may belong to this chart.

    Combined: exactly 70 requests from 1 chart

       0 to 1 ms  30  |##############################
    1 ms to 2 ms  40  |########################################
    Each # is 1 request, rounded up.

    median   at least 1 ms  at most 2 ms
    slowest  at least 1 ms  at most 2 ms

    """
  with_tool(() => {
    expect run_command("-p 50,100", input: input) == CommandResult { stdout: expected }
  })
}

test "a list of le= buckets is left out by its first line, whatever is around it" {
  entry = each(
    "le=N 40",
    "  le=N: 1,200  ",
    "`le=N count=40`",
    "le=N ### 40",
    "> le=N 40",
    `http_seconds_bucket{le="N"} 4e+06`,
    `rpc_bucket{file="a",le="N",code="200"} 40.0 1799423940000`,
    `rpc_bucket{le="N"} 40 # {trace="x"} 0.05`,
  )

  list = ["0.1", "10", "+Inf"][each(0, 1)..].map(edge => entry.replace("N", edge))
  chart = "0-10ms 30;10-20ms 10"
  for gap in [";", ";;", ";# TYPE rpc histogram;", ";rpc_sum 12.5;rpc_count 51;;"] {
    expect outcomes("{chart}{gap}{list.join(";")}{gap}{chart}")
      == "40, cumulative on {2 + gap.count(";")}, 40"
  }

  expect outcomes("Cumulative, in thousands;{list.join(";")}") == "cumulative on 2"
}

test "other labels, and one le= by itself, are no chart" {
  text = each("scale=10 40", "file=10 40", "max_le=10 40", "rôle=10 40", "le=10", "le=10 on web2")
  expect outcomes("{text};{text}") == ""
  expect outcomes("le=10 40;{text};le=20 50") == ""
}

test "a Prometheus list is left out as cumulative" with scenarios {
  input = """
    0-10ms ### 30
    10-20ms # 10

    http_seconds_bucket\{le="0.1"} 40
    http_seconds_bucket\{le="0.5"} 50
    http_seconds_bucket\{le="+Inf"} 51
    """
  expected = """
    Chart 1 (lines 1-2): 40 requests as printed, in rows from 0 to 20 ms
    Chart 2 (lines 4-6): LEFT OUT
      line 4: this says that the chart is cumulative

    Combined: exactly 40 requests from only 1 of 2 charts

        0 to 10 ms  30  |##############################
    10 ms to 20 ms  10  |##########
    Each # is 1 request, rounded up.

    median   at least 0      at most 10 ms
    slowest  at least 10 ms  at most 20 ms

    """
  with_tool(() => {
    expect run_command("-p 50,100", input: input)
      == CommandResult { exit_code: 1, stdout: expected, stderr: "histmerge: left out 1 chart\n" }
  })
}

test "upper ends whose counts rise may be cumulative" {
  expect outcomes("<1ms ## 4;<2ms ### 6") == "overlap on 2"
}

test "rows that overlap are left out, and so are upper ends whose counts never fall"
    with scenarios {
  input = """
    0-20ms 30
    10-30ms 10

    Beta
    <10ms 5
    <50ms 20
    <100ms 25

    Gamma
    <10ms 5
    <50ms 20
    <100ms 4

    """
  expected = """
    Chart 1 (lines 1-2): LEFT OUT
      line 2: the range overlaps another row's, so the chart may be cumulative
    Chart 2 (lines 5-7): LEFT OUT
      line 6: the range overlaps another row's, so the chart may be cumulative
    Chart 3 (lines 10-12): 29 requests as printed, in rows from 0 to 100 ms

    Combined: exactly 29 requests from only 1 of 3 charts

         0 to 10 ms   5  |#####
     10 ms to 50 ms  20  |####################
    50 ms to 100 ms   4  |####
    Each # is 1 request, rounded up.

    median   at least 10 ms  at most 50 ms
    slowest  at least 50 ms  at most 100 ms

    """
  with_tool(() => {
    expect run_command("-p 50,100", input: input)
      == CommandResult { exit_code: 1, stdout: expected, stderr: "histmerge: left out 2 charts\n" }
  })
}
