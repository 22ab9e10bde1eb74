// What counts as a bar: ones that are cut short or padded, and stars that may be bullets.
import server/scenarios { CommandResult, run_command }
import ../main { with_tool }
import ../messages { Finding }
import ./pastes { charts_in, outcomes, read_paste }

type Load = Int where 10 <= it <= 200
type Loads = List<Load> where 1 <= it.size <= 5
type Room = Int where 1 <= it <= 20

table Frame  | pattern: Str {
  open       | "R B"
  boxed      | "| R | [B] |"
  with_share | "R |B 12.5%"
  remarked   | "R B <- wow."
  bar_first  | "B R"
}

// Draws a row for each count, whose dots aren't padding.
fn framed(bars: [Text], frame: Frame) -> Text {
  rows = List.filled_by(bars.size, at => {
    frame.pattern.replace("R", "{at}.0..{at + 1}.0ms").replace("B", bars[at])
  })

  "each # = 10\n{rows.join("\n")}"
}

test "however bars are cut to fit, the real counts are in bounds or the first cut is named" (
  loads: Loads,
  room: Room,
  frame: Frame,
) {
  first_cut = loads.find_where(load => load / 10 > room)
  for dots in ["...", "…", " ...", "……"] {
    bars =
      loads.map(load => "#".repeat(min(load / 10, room)) + if load / 10 > room { dots } else { "" })
    match read_paste(framed(bars, frame))[0].outcome {
      :read(chart) => for at, row in chart.buckets() {
        expect first_cut is none and row.count.least <= loads[at] <= row.count.most
      }
      :left_out(problem) => {
        expect problem.line - 2 == first_cut
        expect problem.reason.message == "the bar is cut short, and there's no count"
      }
      :skipped => expect false
    }
  }
}

test "a bar is only cut short if it has no count, and no row is padded" {
  expect outcomes("# = 10;0-1ms ###... 5000;1-2ms #") == "5001-5019"
  expect outcomes("# = 10;0-1ms ###... <- 5000;1-2ms #") == "5001-5019"
  expect outcomes("# = 10;0-1ms ###....;1-2ms ...") == "21-48"
  expect outcomes("# = 10;0-1ms ###...;1-2ms #..... 10") == "31-49"
  expect outcomes("# = 10;0-1ms ###...;1-2ms ##...") == "cut_short on 2"
  expect outcomes("0-1ms # 10;1-2ms ###...") == "cut_short on 2"
  expect outcomes("0-1ms #;1-2ms ###…") == "cut_short on 2"
}

test "bars that are padded with dots are read as they are without them" (
  loads: Loads,
  frame: Frame,
) {
  if frame == :bar_first { return }  // Such a row can't be read at all.

  // The last row is empty, so that not every row has just three dots.
  bars = loads.map(load => "#".repeat(load / 10)) + [""]
  width = bars.map(bar => bar.size).max() else panic("there's a bar")
  expect charts_in(framed(bars.map(bar => bar.pad_end(width + 3, '.')), frame))
    == charts_in(framed(bars, frame))
}

test "a bar that's cut short leaves its chart out, but padding doesn't" with scenarios {
  input = """
    Alpha, each # = 10:
    0-10ms ##########...
    10-20ms #

    Beta, each # = 10:
    0-10ms #######...
    10-20ms #.........
    """
  expected = """
    Chart 1 (lines 2-3): LEFT OUT
      line 2: the bar is cut short, and there's no count
    Chart 2 (lines 6-7): 62 to 98 requests by the scale on line 5, in rows from 0 to 20 ms

    Combined: 62 to 98 requests from only 1 of 2 charts

        0 to 10 ms  61 to 79  |###############################?????????
    10 ms to 20 ms   1 to 19  |#?????????
    Each # is 2 requests, rounded up. A ? is the same, for requests that may be in that row.

    median   at least 0      at most 10 ms
    slowest  at least 10 ms  at most 20 ms

    """
  with_tool(() => {
    expect run_command("-p 50,100", input: input)
      == CommandResult { exit_code: 1, stdout: expected, stderr: "histmerge: left out 1 chart\n" }
  })
}

table Item  | pattern: Str {
  counted   | "R: 300"
  empty     | "R: 0"
  barred    | "R ### 30"
  starred   | "R |**"
  bold      | "**R**: 5"
  bar_first | "#### R"
}

table Margin | written: Str {
  flush      | ""
  indented   | "  "
  quoted     | "> "
  logged     | "<ann> "
  marked     | "\u{feff}"
}

type Parting = touching | blank | ruled
type Items = List<(Item, Parting)> where 2 <= it.size <= 5

fn read_list(items: [(Item, Parting)], margin: Margin, bullet: Str) -> List<Finding> {
  var text = "{margin.written}each # = 10\n"
  for at, (item, parting) in items {
    text.add("{margin.written}{bullet} {item.pattern.replace("R", "{at}-{at + 1}ms")}\n")
    text.add(match parting {
      :touching => ""
      :blank => "\n"
      :ruled => "{margin.written}-----\n"
    })
  }

  // The times start again, in a chart whose marks are bars.
  text.add("{margin.written}# 0-1ms 10\n{margin.written}## 1-2ms 20")
  read_paste(text)
}

test "a list reads the same with stars as with dashes" (items: Items, margin: Margin) {
  expect read_list(items, margin, "*") == read_list(items, margin, "-")
}

// The number of marks in each row that disagrees with a scale of 10.
fn wrong_bars(rows: Str) -> List<Int> {
  chart = read_paste("# = 10;{rows}")[0].chart() else panic("the chart can be read")
  chart.disagreements.map(item => Int(item.sample.marks))
}

test wrong_bars {
  "* 0-1ms 300"              => [0]
  "* 0-1ms 300;* 1-2ms 300"  => [0, 0]
  "* 0-1ms 300;** 1-2ms 300" => [1, 2]
  "* 0-1ms 300;1-2ms 300"    => [1, 0]
  "* 0-1ms 300;* 1-2ms"      => [1]
  "*0-1ms 300;*1-2ms 300"    => [1, 1]
  "# 0-1ms 300;@ 1-2ms 300"  => [1, 1]
}

expect outcomes("# = 10;* 0-1ms;* 1-2ms") == "2-38"
expect outcomes("# = 10;* 0-1ms ###;* 1-2ms") == "unreadable_row on 2"
expect outcomes("* 0-1ms ### 30;* 1-2ms # 1.2k") == "unreadable_row on 2"

test "stars that begin every row are bullets" with scenarios {
  input = """
    Alpha:
    * 0-10ms: 300
    * 10-20ms: 0
    * 20-30ms: 5

    Beta:
    * 0-10ms ### 30
    * 10-20ms # 10
    """
  expected = """
    Chart 1 (lines 2-4): 305 requests as printed, in rows from 0 to 30 ms
    Chart 2 (lines 7-8): 40 requests as printed, in rows from 0 to 20 ms

    Combined: exactly 345 requests from 2 charts

        0 to 10 ms  330  |#####################################
    10 ms to 20 ms   10  |##
    20 ms to 30 ms    5  |#
    Each # is 9 requests, rounded up.

    median   at least 0      at most 10 ms
    slowest  at least 20 ms  at most 30 ms

    """
  with_tool(() => {
    expect run_command("-p 50,100", input: input) == CommandResult { stdout: expected }
  })
}
