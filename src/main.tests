// These tests run the real main on a simulated machine. Those in tests/ go by subject, and use the
// same machine.
import server/scenarios { CommandResult, run_command, start_command, write_file }

pub const alpha = """
  Here's alpha:
  0-10ms   ######## 80
  10-20ms  ### 31
  20-50ms  ##### 9
  """

const beta = """
  [0, 25ms)     60  @@@@@@
  [25ms, 50ms)  20  @@
  [50ms, ...)    1
  """

// The machine has the files alpha and beta.
pub fn with_tool(scene: fn()) {
  scenarios.run(main, autostart: false, files: [("alpha", alpha), ("beta", beta)], scene)
}

test "two charts are combined, and a bar that disagrees is reported" with scenarios {
  expected = """
    Chart 1 (alpha, lines 2-4): 120 requests as printed, in rows from 0 to 50 ms
      line 4 disagrees: a bar of 5 marks is too long for 9 by the scale of the chart's other rows. The count is used.
    Chart 2 (beta, lines 1-3): 81 requests as printed, in rows from 0 up

    Combined: exactly 201 requests from 2 charts

        0 to 10 ms  80 to 140  |####################???????????????
    10 ms to 20 ms   31 to 91  |########???????????????
    20 ms to 50 ms   29 to 89  |########???????????????
     50 ms or more          1  |#
    Each # is 4 requests, rounded up. A ? is the same, for requests that may be in that row.

    median   at least 0      at most 20 ms
    p90      at least 25 ms  at most 50 ms
    p95      at least 25 ms  at most 50 ms
    p99      at least 25 ms  at most 50 ms
    slowest  at least 50 ms  no upper bound

    """
  with_tool(() => {
    expect run_command("alpha beta") == CommandResult { stdout: expected }
  })
}

test "a chart that's left out is named, and the rest are combined" with scenarios {
  with_tool(() => {
    result = run_command("alpha -", input: "0-5ms ###\n5-9ms #")
    expect result.exit_code == 1 and result.stderr == "histmerge: left out 1 chart\n"
    expect result.stdout.contains("Chart 2 (-, lines 1-2): LEFT OUT\n  line 1: there's no count")
    expect result.stdout.contains("Combined: exactly 120 requests from only 1 of 2 charts\n")
  })
}

test "options supply what a chart lacks, and choose the rows and percentiles" with scenarios {
  expected = """
    Chart 1 (lines 1-2): 7 to 13 requests by --scale, in rows from 0 to 9 s

    Combined: 7 to 13 requests from 1 chart

       0 to 5 s  6 to 9  |######???
     5 s to 6 s  0 to 4  |????
    6 s or more  0 to 4  |????
    Each # is 1 request, rounded up. A ? is the same, for requests that may be in that row.

    p60    at least 0    at most 5 s
    p99.9  at least 5 s  at most 9 s

    """
  with_tool(() => {
    expect run_command("--scale 2.5 --unit s -e 5s,6s -p 60,99.9", input: "0-5 ###\n5-9 #")
      == CommandResult { stdout: expected }

    refused = run_command("-p 101 alpha")
    expect refused.exit_code == 2 and refused.stderr.contains("--percentiles takes numbers")
  })
}

test "every file is named in the report, whatever it holds" with scenarios {
  input = each("", "hello", "le=10 40\nle=20 50", "\u{0}\u{0}", "0-5ms ###", "0-5ms 3")
  with_tool(() => {
    result = run_command(each("alpha -", "- alpha", "alpha - beta"), input: input)
    expect result.stdout.contains("(-, line") or result.stdout.contains("found in -.\n")
    expect result.exit_code == if input == "0-5ms 3" { 0 } else { 1 }
  })
}

test "empty charts have no percentiles" with scenarios {
  with_tool(() => {
    expect run_command("", input: "0-5ms | 0").stdout
      == "Chart 1 (line 1): 0 requests as printed, in rows from 0 to 5 ms\n\n"
        + "Combined: exactly 0 requests from 1 chart\n\n"
        + "No request is certain, so there are no percentiles.\n"
  })
}

test "each failure has its exit code" with scenarios {
  with_tool(() => {
    expect run_command("", input: "hello") == CommandResult {
      exit_code: 1,
      stderr: "histmerge: no chart was found (a row looks like \"10-20ms ##### 52\")\n",
    }

    expect run_command("", input: "0-1s 9223372036854775807\n1-2s 1") == CommandResult {
      exit_code: 1,
      stderr: "histmerge: the counts add up to more than can be counted\n",
    }

    expect run_command("x")
      == CommandResult { exit_code: 2, stderr: "histmerge: \"x\": no such file or folder\n" }
    expect run_command("--help").stdout.contains("usage")
  })
}

test "a reader that goes away ends the tool with 141" with scenarios {
  with_tool(() => {
    process = start_command("alpha")
    process.close_output()
    expect process.wait_for_exit(1m) == 141
  })
}

pub const two_charts = "0-10ms 20\n10-20ms 5\n\nand mine:\n0-40ms 2\n40-80ms 18\n"

pub fn expect_refusal(arguments: Str, input: Str, option: Str) {
  result = run_command(arguments, input: input)
  expect result.exit_code == 2 and result.stdout == "" and result.stderr.contains(option)
}
