// One or two capitals in brackets, as in "Alpha (US)", which give no unit.
import server/scenarios { CommandResult, run_command }
import ../buckets { Bucket }
import ../charts { Fallbacks }
import ../kinds { read_line }
import ../main { with_tool }
import ../outlines { may_be_in_chart }
import ../times { Unit }
import ./pastes { doubts, read_paste }
import ./units { read_under }

table Host | written: Str {
  named    | "Alpha"
  numbered | "web1"
  address  | "10.0.0.1"
  foreign  | "東京"
  subject  | "Mine"
  unitlike | "Sec"
  initials | "US"
}

// The server's name is at the N, and its country may come at the C.
table Caption | pattern: Str {
  alone       | "NC"
  before_unit | "NC, last night. Response time (ms)"
  after_unit  | "Latency [s] on NC"
  with_in     | "NC in seconds"
  unspaced    | "NC(s)"
  column      | "NC sec | count"
  in_brackets | "Latency (NC)"
  asked       | "Is NC in ms?"
  one_value   | "NC (s): 60"
  with_scale  | "NC # = 10"
  introducing | "Latency (s) on NC:"
  after_colon | "Latency (s) on N:C"
  spoken      | "<ann> Latency (s) on N:C"
  only_unit   | "Latency (us)"
  chat        | "from last night"
  blank       | ""
  chart       | "0-3 20\n3-9 5"
}

type Captions = List<(Caption, Host)> where 1 <= it.size <= 4

fn Caption.filled(self, host: Host, country: Str) -> Text {
  @pattern.replace("C", country).replace("N", host.written)
}

// Returns the rows of each chart, or none for one that's left out.
fn rows_under(captions: Captions, country: Str, assumed: Unit?) -> List<List<Bucket>?> {
  lines = captions.map(((caption, host)) => caption.filled(host, country))
  findings = read_paste("{lines.join("\n")}\n0-1 30\n1-2 10", Fallbacks { unit: assumed })
  findings.map(finding => finding.chart()?.buckets())
}

const countries: List<Str> = [
  " (US)", "(US)", " [US]", " ( HR )", " (S)", " (M)", " (EU)", " (H) [US]",
]

test "a country after a server's name never changes a chart's times" (
  captions: Captions,
  assumed: Unit?,
) {
  // A heading that looks like a row may be misread with no country, which is README.md's limit.
  // There the standard is a country that can't be a unit.
  looks_like_row = captions.any(((caption, host)) => {
    caption != :chart and may_be_in_chart(read_line(0, caption.filled(host, "")))
  })

  plain = rows_under(captions, if looks_like_row { " (EU)" } else { "" }, assumed)
  for country in countries { expect rows_under(captions, country, assumed) == plain }
}

test "a heading that only looks like a row without its country is read correctly with it" {
  (bare, tagged) = ("10.0.0.1 # = 10", "10.0.0.1 (US) # = 10")
  expect read_under("{bare}\n{bare}", :ms) == (none, [])
  expect read_under("{tagged}\n{tagged}", :ms) == (2 * Unit.ms.nanos, [1, 2])
  expect read_under("<ann> Latency (s):\n{bare}\n", :ms) == (2 * Unit.ms.nanos, [])
  expect read_under("<ann> Latency (s):\n{tagged}\n", :ms) == (2 * Unit.s.nanos, [])
}

test "a country changes no times where a blank line parts the name from a unit or a chart" {
  named = (each(Caption.all), each(Host.all))
  blank = (Caption.blank, Host.named)
  layouts: List<Captions> = [
    [named],
    [(:only_unit, :named), blank, named],
    [(:chart, :named), named, blank],
  ]

  for captions in layouts {
    expect rows_under(captions, " (US)", Unit.ms) == rows_under(captions, "", Unit.ms)
  }
}

test "of one or two capitals in brackets, only MS is a unit, and a rival to --unit is pointed out" {
  layout = each("Alpha (W)", "Alpha[W]:", "( W ) | count")
  capitals = "ABCDEFGHIJKLMNOPQRSTUVWXYZ".chars.map(letter => "{letter}")
  for word in capitals + capitals.flat_map(first => capitals.map(second => first + second)) {
    expected: (Int?, List<Int>) = match word {
      "MS" => (2 * Unit.ms.nanos, [])
      "US" | "HR" | "S" | "M" | "H" => (2, [1])
      else => (2, [])
    }

    expect read_under(layout.replace("W", word), :ns) == expected
  }
}

test "such capitals are only pointed out where the plural in Latency(s) is" {
  layout = each(
    "W;0-1 30;1-2 10",
    "W;Latency (ms);0-1 30;1-2 10",
    "W;0-1ms 30;1-2 10",
    "W;0-500us 4;1-2 2;2-3s 1",
    "W;;from last night;0-1 30;1-2 10",
    "0-1 30;1-2 10;W",
  )

  word = each("US", "NS", "HR", "S", "M", "H")
  expect doubts(layout.replace("W", "Alpha ({word})")) == doubts(layout.replace("W", "Latency(s)"))
}

test "a country after a server's name isn't its unit, and is pointed out" with scenarios {
  input = """
    Alpha (US)
    100-200 ### 30
    200-400 # 10

    Beta (EU)
    10-20 ### 30
    20-40 # 10
    """
  expected = """
    Chart 1 (lines 2-3): 40 requests as printed, in rows from 100 ms to 400 ms
      line 1 was taken for chat, but may belong to this chart.
    Chart 2 (lines 6-7): 40 requests as printed, in rows from 10 ms to 40 ms

    Combined: exactly 80 requests from 2 charts

      10 ms to 20 ms  30  |##############################
      20 ms to 40 ms  10  |##########
     40 ms to 100 ms   0  |
    100 ms to 200 ms  30  |##############################
    200 ms to 400 ms  10  |##########
    Each # is 1 request, rounded up.

    median  at least 20 ms  at most 40 ms

    By server:
    server 1 (chart 1): 40 requests
      median  at least 100 ms  at most 200 ms
    server 2 (chart 2): 40 requests
      median  at least 10 ms  at most 20 ms

    median: server 1 is slower than server 2 by 80 ms to 190 ms

    """
  with_tool(() => {
    expect run_command("--unit ms --compare -p 50", input: input)
      == CommandResult { stdout: expected }
  })
}

test "a chart gets its unit as if the capitals in brackets weren't there" with scenarios {
  (options, heading, last_unit, unit) = each(
    ("", "Alpha (US), last night. Response time (ms)", "", "ms"),
    ("", "Latency (ms)\nAlpha [US]", "", "ms"),
    ("", "Alpha (HR)", "ms", "ms"),
    ("--unit us ", "LATENCY (US)", "", "us"),
    ("--unit s ", "Alpha (US), latency (MS)", "", "ms"),
    ("--unit ms ", "Alpha (NS), time (SEC)", "", "s"),
  )
  input = "{heading}\n100-200 ### 30\n200-400{last_unit} # 10\n"
  first = heading.lines().size + 1
  expected = """
    Chart 1 (lines {first}-{first + 1}): 40 requests as printed, in rows from 100 {unit} to 400 {unit}

    Combined: exactly 40 requests from 1 chart

    100 {unit} to 200 {unit}  30  |##############################
    200 {unit} to 400 {unit}  10  |##########
    Each # is 1 request, rounded up.

    median  at least 100 {unit}  at most 200 {unit}

    """
  with_tool(() => {
    expect run_command("{options}-p 50", input: input) == CommandResult { stdout: expected }
  })
}

test "a chart under Count (M) is left out for having no unit" with scenarios {
  expected = """
    Chart 1 (lines 2-3): LEFT OUT
      line 2: the times have no unit (add one to the heading, or use --unit)

    """
  with_tool(() => {
    expect run_command("-p 50", input: "Count (M)\n100-200 ### 30\n200-400 # 10\n")
      == CommandResult { exit_code: 1, stdout: expected, stderr: "histmerge: left out 1 chart\n" }
  })
}
