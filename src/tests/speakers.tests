// Whose a chart is, in a chat log.
import server/scenarios { CommandResult, run_command }
import ../charts { Fallbacks }
import ../main { with_tool }
import ../messages { Finding }
import ./pastes { describe, doubts, outcomes, read_paste }

table Nick  | written: Str {
  short     | "ann"
  two_words | "Bob Smith"
  longer    | "Bob  Smith Jr."
  numbered  | "ann 2"
  foreign   | "José María"
  with_team | "Cy | Ops (away)"
}

table Stamp | written: Str {
  missing   | ""
  full_day  | "[13:01] "
  afternoon | "[12:01 PM] "
  morning   | "[2027-01-08 9:05:33 am] "
  joined    | "[9:05AM]\t"
  bare      | "1:30 pm "
  narrow    | "[1:30\u{202f}PM] "
}

data Turn { nick: Nick, stamp: Stamp, has_rank: Bool, names_rows: Bool }
type Turns = List<Turn> where it.size <= 6

// The chart's count is its number, so that it can be traced.
fn Turn.text(self, number: Int) -> Text {
  prefix = "{@stamp.written}<{if @has_rank { "@" } else { "" }}{@nick.written}> "
  "{prefix}mine:\n{if @names_rows { prefix } else { "" }}0-10ms {number}\n"
}

test "each chart is its speaker's, whatever their name and the time before it" (turns: Turns) {
  log = List.filled_by(turns.size, at => turns[at].text(at + 1)).join("")
  findings = read_paste(log)
  expect findings.size == turns.size
  for at, finding in findings {
    expect finding.speaker == turns[at].nick.written and describe(finding.outcome) == "{at + 1}"
  }
}

expect outcomes("0-10ms ### 30;10-20ms # 10;<timeout> ## 20") == "unreadable_row on 3"
expect outcomes("<ann> 0-10ms ### 30;<timed out> ## 20") == "unreadable_row on 2"
expect outcomes("<ann> 0-10ms ### 30;<Bob Smith> 20;<ann> 10-20ms # 10") == "40"

test "a speaker is named, without any control characters" with scenarios {
  with_tool(() => {
    stdout = run_command("", input: "<a\u{1b}b> 0-5ms 3").stdout
    expect stdout.starts_with("Chart 1 (line 1, from a") and not stdout.has(0x1b)
  })
}

test "a name with a space, or after a time with PM, is a speaker's" with scenarios {
  input = """
    <ann> mine:
    0-10ms #### 40
    <Bob Smith> mine:
    100-200ms ######## 80
    [12:01 PM] <cy> mine:
    30-40ms ### 30
    """
  expected = """
    Chart 1 (line 2, from ann): 40 requests as printed, in rows from 0 to 10 ms
    Chart 2 (line 4, from Bob Smith): 80 requests as printed, in rows from 100 ms to 200 ms
    Chart 3 (line 6, from cy): 30 requests as printed, in rows from 30 ms to 40 ms

    Combined: exactly 150 requests from 3 charts

          0 to 10 ms  40  |####################
      10 ms to 30 ms   0  |
      30 ms to 40 ms  30  |###############
     40 ms to 100 ms   0  |
    100 ms to 200 ms  80  |########################################
    Each # is 2 requests, rounded up.

    median  at least 100 ms  at most 200 ms

    By server:
    ann (chart 1): 40 requests
      median  at least 0  at most 10 ms
    Bob Smith (chart 2): 80 requests
      median  at least 100 ms  at most 200 ms
    cy (chart 3): 30 requests
      median  at least 30 ms  at most 40 ms

    median: Bob Smith is slower than ann by 90 ms to 200 ms
    median: Bob Smith is slower than cy by 60 ms to 170 ms
    median: cy is slower than ann by 20 ms to 40 ms

    """
  with_tool(() => {
    expect run_command("--compare -p 50", input: input) == CommandResult { stdout: expected }
  })
}

test "each speaker's rows are read together, and apart from everyone else's" {
  expect outcomes("<a> # = 10;<b> 0-5ms 7;<a> 0-1ms ##;<b> wow;<a> 1-2ms #") == "7, 12-48"
  expect outcomes("<a> # = 10;<a> 0-1ms ##;###;<a> 1-2ms #") == "unreadable_row on 3"
  expect outcomes("<a> 0-1ms 4;<a> 1-2ms 2;;<b> 2-3ms 1") == "6, 1"
  expect outcomes("<a> 0-1ms 4;1-2ms 2;;2-3ms 1;;0-5ms 3") == "7, 3"
  expect outcomes("<a> 0-1ms 4;1-2ms 2;;0-1ms 1") == "6, 1"
  expect outcomes("0-7ms 3;;<a> 0-1s 1;;;<a> 1-2s 1;;20-27ms 4") == "3, 2, 4"
}

test "a speaker's chart goes on past a reply, and its dots are pointed out" with scenarios {
  input = """
    [12:01] <ann> 0-10ms ### 30
    [12:01] <bob> is that last night?
    [12:02] <ann> 10-20ms # 10
    [12:02] <ann> ...
    [12:02] <ann> 50-100ms # 10

    """
  expected = """
    Chart 1 (lines 1-5, from ann): 50 requests as printed, in rows from 0 to 100 ms
      line 4 was taken for chat, but may belong to this chart.

    Combined: exactly 50 requests from 1 chart

         0 to 10 ms  30  |##############################
     10 ms to 20 ms  10  |##########
     20 ms to 50 ms   0  |
    50 ms to 100 ms  10  |##########
    Each # is 1 request, rounded up.

    median   at least 0      at most 10 ms
    slowest  at least 50 ms  at most 100 ms

    """
  with_tool(() => {
    expect run_command("-p 50,100", input: input) == CommandResult { stdout: expected }
  })
}

type Blanks = Int where 0 <= it <= 2
type Telling = on_first_line | on_own_lines
data Post { nick: Nick, telling: Telling, is_slow: Bool, blanks: [Blanks; 3] }
type Posts = List<Post> where it.size <= 4

// The unit and the scale are only in the words above the chart.
fn Post.text(self, blank: Str) -> Text {
  (unit, scale, rows) = if @is_slow {
    ("s", 100, "50-100 ###\n100-200 #")
  } else {
    ("us", 10, "0-10 ####\n10-20 ##")
  }

  words: List<Text> = match @telling {
    :on_first_line => ["mine ({unit}), each # = {scale}:"]
    :on_own_lines => ["mine: ", "Latency ({unit})", "each # = {scale}"]
  }

  spaced = List.filled_by(words.size, at => "{words[at]}\n{blank.repeat(@blanks[at])}")
  "<{@nick.written}> {spaced.join("")}{rows}\n"
}

fn read_posts(posts: [Post], blank: Str) -> List<Finding> {
  read_paste(posts.map(post => post.text(blank)).join(""), Fallbacks { unit: :ms })
}

test "blank lines between a speaker's colon and their chart change nothing" (posts: Posts) {
  unspaced = read_posts(posts, "")
  for blank in ["", "\n", " \t\n"] {
    findings = read_posts(posts, blank)
    expect findings.size == posts.size
    for at, finding in findings {
      alone = read_posts([posts[at]], "")[0].chart() else panic("a post can be read")
      expect finding.speaker == posts[at].nick.written
      expect finding.chart()?.buckets() == alone.buckets()
      expect finding.doubtful_lines.size == unspaced[at].doubtful_lines.size
    }
  }
}

fn speakers(message: Str) -> List<Text> {
  read_paste(message).map(finding => finding.speaker else "nobody")
}

test speakers {
  "<a> **mine:**;<a>;;0-5ms 3"          => ["a"]
  "<a> mine:;;0-5ms 3;;0-9ms 1"         => ["a", "nobody"]
  "<a> mine:;;le=1 3;le=2 4;;0-9ms 1"   => ["a", "nobody"]
  "<a> mine:;;1 ==== 3;2 == 4;;0-9ms 1" => ["a", "nobody"]
  "<a> mine:;;<b> hi;;0-5ms 3"          => ["nobody"]
  "<a> mine:;<a> never mind;;0-5ms 3"   => ["nobody"]
  "<a> mine;;0-5ms 3"                   => ["nobody"]
}

test "a blank line after a speaker's colon doesn't cut their chart off" with scenarios {
  input = """
    <ann> mine:

    each # = 10
    0-10ms ####
    10-20ms ##
    <bob> mine, each # = 100:

    50-100ms ###
    100-200ms #
    """
  expected = """
    Chart 1 (lines 4-5, from ann): 42 to 78 requests by the scale on line 3, in rows from 0 to 20 ms
    Chart 2 (lines 8-9, from bob): 202 to 598 requests by the scale on line 6, in rows from 50 ms to 200 ms

    Combined: 244 to 676 requests from 2 charts

          0 to 10 ms    31 to 49  |####?
      10 ms to 20 ms    11 to 29  |##?
      20 ms to 50 ms           0  |
     50 ms to 100 ms  201 to 399  |#####################???????????????????
    100 ms to 200 ms    1 to 199  |#???????????????????
    Each # is 10 requests, rounded up. A ? is the same, for requests that may be in that row.

    median   at least 50 ms   at most 100 ms
    slowest  at least 100 ms  at most 200 ms

    """
  with_tool(() => {
    expect run_command("-p 50,100", input: input) == CommandResult { stdout: expected }
  })
}

test "rows with no speaker are only joined across a message if they meet" {
  before = each("", ";", ";;", "-----;", ";-----;")
  message =
    each("<bob> hi;", "<bob> hi;there;", "<bob> hi;<Cy Young> hello;", "<bob> hi;;<bob> ok;")
  after = each(";", ";;", ";-----;")
  (above, below) = each(("", ""), ("0-5ms 0;", ";100-200ms 0"))
  between = "{before}{message}{after}"
  expect outcomes("{above}5-10ms ### 30;{between}50-100ms # 10{below}") == "30, 10"
  expect outcomes("{above}5-10ms ### 30;{between}10-100ms # 10{below}") == "40"
}

expect outcomes("0-10ms 30;<bob> hi;;timed out | 2") == "30, unreadable_row on 4"
expect doubts("0-10ms ###;<bob> hi;;50-100ms") == [4]

test "rows that don't meet aren't joined across somebody's message" with scenarios {
  input = """
    0-10ms ### 30

    <bob> hi

    50-100ms # 10
    """
  expected = """
    Chart 1 (line 1): 30 requests as printed, in rows from 0 to 10 ms
    Chart 2 (line 5): 10 requests as printed, in rows from 50 ms to 100 ms

    Combined: exactly 40 requests from 2 charts

         0 to 10 ms  30  |##############################
     10 ms to 50 ms   0  |
    50 ms to 100 ms  10  |##########
    Each # is 1 request, rounded up.

    median   at least 0      at most 10 ms
    slowest  at least 50 ms  at most 100 ms

    """
  with_tool(() => {
    expect run_command("-p 50,100", input: input) == CommandResult { stdout: expected }
  })
}
