// The scale that a chart's bars are read and checked by.
import server/scenarios { CommandResult, run_command }
import ../main { with_tool }
import ./pastes { doubts, outcomes }

test "bars with no counts need a scale of their own, and marks" {
  expect outcomes("# = 10;0-1ms ###;1-2ms;;0-5ms ##") == "21-48, no_scale on 5"
  expect outcomes("0-1ms ##;1-2ms #;0-5ms ##;5-9ms #;# = 1") == "no_scale on 1, 3"
  expect outcomes("scale: 10;0-1ms .....;1-2ms ..") == "no_bars on 2"
}

expect outcomes("Alpha 10 requests per #;0-10ms ### 30;10-20ms # 10") == "40"

expect outcomes("**# = 10**;0-10ms ####;10-20ms ##") == "42-78"

test "emphasis on any words of a line doesn't change what's counted" {
  stars = each("*", "**", "***")
  mark = each("#", "@", "█")
  legend = each("# = 10", "each # is 10", "2 # = 20 requests", "10 requests per #")
  written = [legend, "0-10ms ####", "10-20ms ## 25"].map(line => line.replace("#", mark))
  for at, line in written {
    words = line.words().list()
    for start in 0..words.size {
      for end in start + 1..=words.size {
        var marked = copy written
        marked[at] = "{words[..start].join(" ")} {stars}{words[start..end].join(" ")}{stars}"
          + " {words[end..].join(" ")}"
        expect outcomes(marked.join(";")) == "56-74"
      }
    }
  }
}

test "a rough scale may be off by half of its last digit" with scenarios {
  input = """
    each # = about 12
    0-10ms ####
    10-20ms ##

    """
  expected = """
    Chart 1 (lines 2-3): 47 to 99 requests by the scale on line 1, in rows from 0 to 20 ms

    Combined: 47 to 99 requests from 1 chart

        0 to 10 ms  35 to 62  |##################?????????????
    10 ms to 20 ms  12 to 37  |######?????????????
    Each # is 2 requests, rounded up. A ? is the same, for requests that may be in that row.

    median   at least 0      at most 20 ms
    slowest  at least 10 ms  at most 20 ms

    """
  with_tool(() => {
    expect run_command("-p 50,100", input: input) == CommandResult { stdout: expected }
  })
}

test "a missing count is worked out from the chart's other rows" with scenarios {
  input = """
    0-10ms ######## 80
    10-20ms #### 40
    20-30ms ##

    """
  expected = """
    Chart 1 (lines 1-3): 129 to 154 requests by the scale of the chart's other rows, in rows from 0 to 30 ms

    Combined: 129 to 154 requests from 1 chart

        0 to 10 ms       80  |########################################
    10 ms to 20 ms       40  |####################
    20 ms to 30 ms  9 to 34  |#####????????????
    Each # is 2 requests, rounded up. A ? is the same, for requests that may be in that row.

    median   at least 0      at most 10 ms
    slowest  at least 20 ms  at most 30 ms

    """
  with_tool(() => {
    expect run_command("-p 50,100", input: input) == CommandResult { stdout: expected }
  })
}

test "each bar that disagrees with a stated scale is reported, and its count is used"
    with scenarios {
  input = """
    Alpha, each # = 10:
    0-10ms ###### 30
    10-20ms ## 20
    20-30ms # 90
    no reply 2

    """
  expected = """
    Chart 1 (lines 2-4): 140 requests as printed, in rows from 0 to 30 ms
      line 2 disagrees: a bar of 6 marks is too long for 30 by the scale on line 1. The count is used.
      line 4 disagrees: a bar of 1 mark is too short for 90 by the scale on line 1. The count is used.
      line 5 was taken for chat, but may belong to this chart.

    Combined: exactly 140 requests from 1 chart

        0 to 10 ms  30  |##########
    10 ms to 20 ms  20  |#######
    20 ms to 30 ms  90  |##############################
    Each # is 3 requests, rounded up.

    median   at least 20 ms  at most 30 ms
    slowest  at least 20 ms  at most 30 ms

    """
  with_tool(() => {
    expect run_command("-p 50,100", input: input) == CommandResult { stdout: expected }
  })
}

test "a scale between two charts doesn't go to the one without counts" with scenarios {
  input = """
    Alpha
    0-10ms ###
    10-20ms #

    Beta, each # = 20

    0-10ms ### 60
    10-20ms # 20
    """
  expected = """
    Chart 1 (lines 2-3): LEFT OUT
      line 2: there's no count and no scale (add "each # = N", or use --scale)
    Chart 2 (lines 7-8): 80 requests as printed, in rows from 0 to 20 ms

    Combined: exactly 80 requests from only 1 of 2 charts

        0 to 10 ms  60  |##############################
    10 ms to 20 ms  20  |##########
    Each # is 2 requests, rounded up.

    median   at least 0      at most 10 ms
    slowest  at least 10 ms  at most 20 ms

    """
  with_tool(() => {
    expect run_command("-p 50,100", input: input)
      == CommandResult { exit_code: 1, stdout: expected, stderr: "histmerge: left out 1 chart\n" }
  })
}

test "--scale only serves a chart that has no scale of its own" with scenarios {
  input = """
    Alpha, each # = 100:
    0-10ms ##
    10-20ms #

    Beta, scale unknown
    0-10ms ####
    10-20ms ##

    """
  expected = """
    Chart 1 (lines 2-3): 102 to 498 requests by the scale on line 1, in rows from 0 to 20 ms
    Chart 2 (lines 6-7): 42 to 78 requests by --scale, in rows from 0 to 20 ms
      line 5 was taken for chat, but may belong to this chart.

    Combined: 144 to 576 requests from 2 charts

        0 to 10 ms  132 to 348  |###############????????????????????????
    10 ms to 20 ms   12 to 228  |##????????????????????????
    Each # is 9 requests, rounded up. A ? is the same, for requests that may be in that row.

    median   at least 0      at most 20 ms
    slowest  at least 10 ms  at most 20 ms

    """
  with_tool(() => {
    expect run_command("--scale 10 -p 50,100", input: input) == CommandResult { stdout: expected }
  })
}

test "a scale that no chart is read by is pointed out to those that fall back on --scale" {
  bars = "0-10ms ####;10-20ms ##"
  unreadable = each(
    "each # is fifty requests",
    "# = 1 million",
    "one hash represents 2%",
    "Alpha # = 50",
    "fifty requests per hash",
    "1/2 request per #",
    "Alpha 10 requests per #",
    "Alpha 10 req/#",
    "scale 1:50",
    "# = 10, * = 5",
  )

  expect doubts("{unreadable};{bars}") == [1]
  expect doubts("{unreadable};;here it is;{bars}") == [1]
  expect doubts("{bars};;{unreadable}") == [4]
  expect doubts("{unreadable};0-10ms #### 40;10-20ms ##") == []

  // This looks like a row, so the chart is left out before it comes to --scale.
  expect outcomes("5-10 req/*;{bars}") == "unreadable_row on 1"

  // These can be read, but may be either chart's.
  expect doubts("{bars};# = 50;{bars}") == [3, 3]
  expect doubts("{bars};;# = 50;;{bars}") == [4, 4]
  expect doubts("{bars};;# = 50;{bars}") == []
  expect doubts("see #12 in #ops;{bars}") == []
}

test "a stated scale that --scale stands in for is pointed out" with scenarios {
  with_tool(() => {
    result = run_command("--scale 3", input: "each # is fifty requests\n0-10ms ####\n10-20ms ##")
    expect result.exit_code == 0
    expect result.stdout.starts_with(
      "Chart 1 (lines 2-3): 14 to 22 requests by --scale, in rows from 0 to 20 ms\n"
        + "  line 1 was taken for chat, but may belong to this chart.\n"
    )
  })
}
