// Setting charts aside with --skip.
import server/scenarios { CommandResult, run_command }
import ../main { expect_refusal, two_charts, with_tool }

test "a skipped chart isn't counted, and a repeat names the next that fits" with scenarios {
  input = """
    first:
    0-10ms 20
    10-20ms 10
    20-30ms 5

    again:
    0-10ms 20
    10-20ms 10
    20-30ms 5

    is this normal?
    > 10-20ms 10
    > 20-30ms 5
    """
  expected = """
    Chart 1 (lines 2-4): SKIPPED
    Chart 2 (lines 7-9): 35 requests as printed, in rows from 0 to 30 ms
    Chart 3 (lines 12-13): 15 requests as printed, in rows from 10 ms to 30 ms
      This repeats part of chart 2. Both are counted.

    Combined: exactly 50 requests from 2 charts, with 1 skipped

        0 to 10 ms  20  |####################
    10 ms to 20 ms  20  |####################
    20 ms to 30 ms  10  |##########
    Each # is 1 request, rounded up.

    median  at least 10 ms  at most 20 ms

    """
  with_tool(() => {
    expect run_command("--skip 1 -p 50", input: input) == CommandResult { stdout: expected }
  })
}

test "--skip takes only charts that were found, and not all of them" with scenarios {
  list = each(
    "3",
    "0",
    "-1",
    "+1",
    "1,",
    "''",
    "x",
    "1-2",
    "1.0",
    "99999999999999999999",
    "1,2",
    "2 --skip 1",
  )
  with_tool(() => {
    expect_refusal("--skip {list}", two_charts, "--skip")
    expect_refusal("--skip {list}", "hello", "--skip")
  })
}

test "only a chart that's left out and not skipped gives exit code 1" with scenarios {
  input = "<ann> 0-5ms 3\n<bob> 0-5ms ###\n<cy> 0-9ms 4\n"
  with_tool(() => {
    rest = run_command("--skip 3,3 --skip 3", input: input)
    expect rest.exit_code == 1 and rest.stderr == "histmerge: left out 1 chart\n"
    expect rest.stdout.contains("exactly 3 requests from only 1 of 2 charts, with 1 skipped\n")

    clean = run_command("--skip '3, 2'", input: input)
    expect clean.exit_code == 0
    expect clean.stdout.contains("(line 2, from bob): SKIPPED\nChart 3")
    expect clean.stdout.contains("exactly 3 requests from 1 chart, with 2 skipped\n")

    unread = run_command("--skip 1 --skip 3", input: input)
    expect unread.exit_code == 1 and not unread.stdout.contains("Combined")
  })
}

test "a skipped chart can't make the total too large" with scenarios {
  with_tool(() => {
    result = run_command("--skip 1", input: "<ann> 0-1s 9223372036854775807\n<bob> 0-1s 1")
    expect result.exit_code == 0 and result.stdout.contains("exactly 1 request from 1 chart,")
  })
}
