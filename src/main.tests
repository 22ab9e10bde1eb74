// These tests run the real main on a simulated machine. Those in tests/ go by subject, and use the
// same machine.

// These tests run the real main on a simulated machine.
import server/scenarios { CommandResult, run_command, start_command, write_file }

pub const alpha = """
  Here's alpha:
  0-10ms   ######## 80
  10-20ms  ### 31
  20-50ms  ##### 9
  """

const beta = """
  [0, 25ms)     60  @@@@@@
  [25ms, 50ms)  20  @@
  [50ms, ...)    1
  """

// The machine has the files alpha and beta.
pub fn with_tool(scene: fn()) {
  scenarios.run(main, autostart: false, files: [("alpha", alpha), ("beta", beta)], scene)
}

test "two charts are combined, and a bar that disagrees is reported" with scenarios {
  expected = """
    Chart 1 (alpha, lines 2-4): 120 requests as printed, in rows from 0 to 50 ms
      line 4 disagrees: a bar of 5 marks is too long for 9 by the scale of the chart's other rows. The count is used.
    Chart 2 (beta, lines 1-3): 81 requests as printed, in rows from 0 up

    Combined: exactly 201 requests from 2 charts

        0 to 10 ms  80 to 140  |####################???????????????
    10 ms to 20 ms   31 to 91  |########???????????????
    20 ms to 50 ms   29 to 89  |########???????????????
     50 ms or more          1  |#
    Each # is 4 requests, rounded up. A ? is the same, for requests that may be in that row.

    median   at least 0      at most 20 ms
    p90      at least 25 ms  at most 50 ms
    p95      at least 25 ms  at most 50 ms
    p99      at least 25 ms  at most 50 ms
    slowest  at least 50 ms  no upper bound

    """
  with_tool(() => {
    expect run_command("alpha beta") == CommandResult { stdout: expected }
  })
}

test "a chart that's left out is named, and the rest are combined" with scenarios {
  with_tool(() => {
    result = run_command("alpha -", input: "0-5ms ###\n5-9ms #")
    expect result.exit_code == 1 and result.stderr == "histmerge: left out 1 chart\n"
    expect result.stdout.contains("Chart 2 (-, lines 1-2): LEFT OUT\n  line 1: there's no count")
    expect result.stdout.contains("Combined: exactly 120 requests from only 1 of 2 charts\n")
  })
}

test "options supply what a chart lacks, and choose the rows and percentiles" with scenarios {
  expected = """
    Chart 1 (lines 1-2): 7 to 13 requests by --scale, in rows from 0 to 9 s

    Combined: 7 to 13 requests from 1 chart

       0 to 5 s  6 to 9  |######???
     5 s to 6 s  0 to 4  |????
    6 s or more  0 to 4  |????
    Each # is 1 request, rounded up. A ? is the same, for requests that may be in that row.

    p60    at least 0    at most 5 s
    p99.9  at least 5 s  at most 9 s

    """
  with_tool(() => {
    expect run_command("--scale 2.5 --unit s -e 5s,6s -p 60,99.9", input: "0-5 ###\n5-9 #")
      == CommandResult { stdout: expected }

    refused = run_command("-p 101 alpha")
    expect refused.exit_code == 2 and refused.stderr.contains("--percentiles takes numbers")
  })
}

test "every file is named in the report, whatever it holds" with scenarios {
  input = each("", "hello", "le=10 40\nle=20 50", "\u{0}\u{0}", "0-5ms ###", "0-5ms 3")
  with_tool(() => {
    result = run_command(each("alpha -", "- alpha", "alpha - beta"), input: input)
    expect result.stdout.contains("(-, line") or result.stdout.contains("found in -.\n")
    expect result.exit_code == if input == "0-5ms 3" { 0 } else { 1 }
  })
}

test "empty charts have no percentiles" with scenarios {
  with_tool(() => {
    expect run_command("", input: "0-5ms | 0").stdout
      == "Chart 1 (line 1): 0 requests as printed, in rows from 0 to 5 ms\n\n"
        + "Combined: exactly 0 requests from 1 chart\n\n"
        + "No request is certain, so there are no percentiles.\n"
  })
}

test "each failure has its exit code" with scenarios {
  with_tool(() => {
    expect run_command("", input: "hello") == CommandResult {
      exit_code: 1,
      stderr: "histmerge: no chart was found (a row looks like \"10-20ms ##### 52\")\n",
    }

    expect run_command("", input: "0-1s 9223372036854775807\n1-2s 1") == CommandResult {
      exit_code: 1,
      stderr: "histmerge: the counts add up to more than can be counted\n",
    }

    expect run_command("x")
      == CommandResult { exit_code: 2, stderr: "histmerge: \"x\": no such file or folder\n" }
    expect run_command("--help").stdout.contains("usage")
  })
}

test "a reader that goes away ends the tool with 141" with scenarios {
  with_tool(() => {
    process = start_command("alpha")
    process.close_output()
    expect process.wait_for_exit(1m) == 141
  })
}

pub const two_charts = "0-10ms 20\n10-20ms 5\n\nand mine:\n0-40ms 2\n40-80ms 18\n"

pub fn expect_refusal(arguments: Str, input: Str, option: Str) {
  result = run_command(arguments, input: input)
  expect result.exit_code == 2 and result.stdout == "" and result.stderr.contains(option)
}

// The lines that name the servers, without their tables.
fn servers_in(result: CommandResult) -> List<Text> {
  section = result.stdout.cut_text("\n\nBy server:\n").1 else panic("there's no comparison")
  section.cut_text("\n\n").0.lines().filter(line => not line.starts_with(" ")).map(line => "{line}")
}

test "--compare adds a table for each server to the usual report" with scenarios {
  added = """

    By server:
    alpha (chart 1): 120 requests
      median   at least 0      at most 10 ms
      slowest  at least 20 ms  at most 50 ms
    beta (chart 2): 81 requests
      median   at least 0      at most 25 ms
      slowest  at least 50 ms  no upper bound

    median: can't tell
    slowest: beta is slower than alpha by 0 or more

    """
  arguments = "-p 50,100 {each("", "-e 15ms")} alpha beta"
  with_tool(() => {
    expect run_command("--compare {arguments}").stdout == run_command(arguments).stdout + added
  })
}

test "a server is named by its speaker, its file or its chart's number" with scenarios {
  input =
    "0-5ms 1\n\n<Ann> 0-5ms 2\n<alpha> 0-5ms 3\n<ann> 0-5ms 4\n<a\u{1b}> 0-5ms 5\n<a\u{7}> 0-5ms 6"
  with_tool(() => {
    expect servers_in(run_command("--compare alpha - alpha", input: input)) == [
      "alpha (charts 1, 4, 8): 243 requests",
      "- (chart 2): 1 request",
      "Ann (chart 3): 2 requests",
      "ann (chart 5): 4 requests",
      "a\u{fffd} (chart 6): 5 requests",
      "a\u{fffd} (chart 7): 6 requests",
    ]
    expect servers_in(run_command("--compare alpha")) == ["server 1 (chart 1): 120 requests"]
  })
}

test "a server isn't compared until each of its charts that's left out is skipped" with scenarios {
  input = "<bob> 0-5ms ##\n<ann> 0-5ms 0\n<bob> mine\n<bob> 0-5ms 0\n<bob> and more\n<bob> 0-9ms ##"
  ann = "ann (chart 2): not compared, since no request is certain"
  with_tool(() => {
    expect servers_in(run_command("--compare", input: input))
      == ["bob (charts 1, 3, 4): not compared, since chart 1 was left out", ann]
    expect servers_in(run_command("--compare --skip 1", input: input))
      == [ann, "bob (charts 3, 4): not compared, since chart 4 was left out"]
    expect servers_in(run_command("--compare --skip 1,2,4", input: input))
      == ["bob (chart 3): not compared, since no request is certain"]
    expect servers_in(run_command("--compare --skip 1,2,3", input: input))
      == ["bob (chart 4): not compared, since chart 4 was left out"]
  })
}

test "20 servers can be compared, and no more" with scenarios {
  input = "mine\n0-5ms 3\n\n".repeat(20)
    + "mine\n{each("0-5ms 3", "0-5ms ##", "0-5ms 9223372036854775807")}"
  with_tool(() => {
    expect_refusal("--compare", input, "--compare")
    expect servers_in(run_command("--compare --skip 21", input: input)).size == 20
  })
}

test "a total that's too large is refused, for one server or for all" with scenarios {
  input = "<ann> 0-1s 9223372036854775807\n<{each("ann", "bob")}> 1-2s 1"
  with_tool(() => {
    expect run_command("--compare", input: input) == CommandResult {
      exit_code: 1,
      stderr: "histmerge: the counts add up to more than can be counted\n",
    }
  })
}

test "a speaker's charts are pooled, and a server that's surely slower is named" with scenarios {
  input = """
    <ann> 0-50ms 50
    <ann> 50-100ms 10
    <bob> each # = 10
    <bob> 0-100ms #
    <bob> 100-400ms ##########
    <ann> and from the evening
    <ann> 0-25ms 35
    <ann> 25-500ms 5
    """
  expected = """
    Chart 1 (lines 1-2, from ann): 60 requests as printed, in rows from 0 to 100 ms
    Chart 2 (lines 4-5, from bob): 92 to 128 requests by the scale on line 3, in rows from 0 to 400 ms
    Chart 3 (lines 7-8, from ann): 40 requests as printed, in rows from 0 to 500 ms

    Combined: 192 to 228 requests from 3 charts

          0 to 25 ms  35 to 104  |############???????????????????????
     25 ms to 100 ms   10 to 84  |####????????????????????????
    100 ms to 400 ms  91 to 114  |###############################???????
    400 ms to 500 ms     0 to 5  |??
    Each # is 3 requests, rounded up. A ? is the same, for requests that may be in that row.

    median  at least 25 ms   at most 400 ms
    p99     at least 100 ms  at most 500 ms

    By server:
    ann (charts 1, 3): 100 requests
      median  at least 0      at most 50 ms
      p99     at least 50 ms  at most 500 ms
    bob (chart 2): 92 to 128 requests
      median  at least 100 ms  at most 400 ms
      p99     at least 100 ms  at most 400 ms

    median: bob is slower than ann by 50 ms to 400 ms
    p99: can't tell

    """
  with_tool(() => {
    expect run_command("--compare -p 50,99", input: input) == CommandResult { stdout: expected }
  })
}

test "verdicts go by percentile, then by the slower server, then by the faster" with scenarios {
  expected = """
    Chart 1 (a.txt, lines 1-2): 40 requests as printed, in rows from 0 to 200 ms
    Chart 2 (b.txt, lines 1-2): 40 requests as printed, in rows from 0 to 100 ms
    Chart 3 (c.txt, lines 1-3): 40 requests as printed, in rows from 0 up

    Combined: exactly 120 requests from 3 charts

          0 to 50 ms  30 to 41  |###############??????
     50 ms to 100 ms  10 to 21  |#####??????
    100 ms to 200 ms  30 to 31  |###############?
    200 ms to 500 ms    0 to 1  |?
       500 ms to 2 s        30  |###############
         2 s or more         9  |#####
    Each # is 2 requests, rounded up. A ? is the same, for requests that may be in that row.

    slowest  at least 2 s     no upper bound
    median   at least 100 ms  at most 200 ms

    By server:
    a.txt (chart 1): 40 requests
      slowest  at least 100 ms  at most 200 ms
      median   at least 100 ms  at most 200 ms
    b.txt (chart 2): 40 requests
      slowest  at least 50 ms  at most 100 ms
      median   at least 0      at most 50 ms
    c.txt (chart 3): 40 requests
      slowest  at least 2 s     no upper bound
      median   at least 500 ms  at most 2 s

    slowest: a.txt is slower than b.txt by 0 to 150 ms
    slowest: c.txt is slower than a.txt by 1.8 s or more
    slowest: c.txt is slower than b.txt by 1.9 s or more
    median: a.txt is slower than b.txt by 50 ms to 200 ms
    median: c.txt is slower than a.txt by 300 ms to 1.9 s
    median: c.txt is slower than b.txt by 450 ms to 2 s

    """
  with_tool(() => {
    write_file("a.txt", "0-100ms 10\n100-200ms 30\n")
    write_file("b.txt", "0-50ms 30\n50-100ms 10\n")
    write_file("c.txt", "0-500ms 1\n500ms-2s 30\n>=2s 9\n")
    expect run_command("--compare -p 100,50 a.txt b.txt c.txt")
      == CommandResult { stdout: expected }
  })
}

const three_speakers = """
  <ann> 0-10ms 20
  <ann> 10-20ms 5
  <bob> 0-50ms 1
  <bob> 50-100ms 30
  <cy> 0-10ms 0
  <cy> 10-20ms 0
  <bob> and last week
  <bob> 0-5ms ## 1.2k
  <bob> 5-10ms # 600
  """

test "a server with a chart left out, or no certain request, gets no verdict" with scenarios {
  expected = """
    Chart 1 (lines 1-2, from ann): 25 requests as printed, in rows from 0 to 20 ms
    Chart 2 (lines 3-4, from bob): 31 requests as printed, in rows from 0 to 100 ms
    Chart 3 (lines 5-6, from cy): 0 requests as printed, in rows from 0 to 20 ms
    Chart 4 (lines 8-9, from bob): LEFT OUT
      line 8: this looks like a row, but it can't be read

    Combined: exactly 56 requests from only 3 of 4 charts

         0 to 10 ms  20 to 21  |####################?
     10 ms to 20 ms    5 to 6  |#####?
     20 ms to 50 ms    0 to 1  |?
    50 ms to 100 ms        30  |##############################
    Each # is 1 request, rounded up. A ? is the same, for requests that may be in that row.

    median  at least 50 ms  at most 100 ms

    By server:
    ann (chart 1): 25 requests
      median  at least 0  at most 10 ms
    bob (charts 2, 4): not compared, since chart 4 was left out
    cy (chart 3): not compared, since no request is certain

    There aren't two servers to compare.

    """
  with_tool(() => {
    expect run_command("--compare -p 50", input: three_speakers)
      == CommandResult { exit_code: 1, stdout: expected, stderr: "histmerge: left out 1 chart\n" }
  })
}

test "a server gets its verdict once the chart that was left out is skipped" with scenarios {
  expected = """
    Chart 1 (lines 1-2, from ann): 25 requests as printed, in rows from 0 to 20 ms
    Chart 2 (lines 3-4, from bob): 31 requests as printed, in rows from 0 to 100 ms
    Chart 3 (lines 5-6, from cy): 0 requests as printed, in rows from 0 to 20 ms
    Chart 4 (lines 8-9, from bob): SKIPPED

    Combined: exactly 56 requests from 3 charts, with 1 skipped

         0 to 10 ms  20 to 21  |####################?
     10 ms to 20 ms    5 to 6  |#####?
     20 ms to 50 ms    0 to 1  |?
    50 ms to 100 ms        30  |##############################
    Each # is 1 request, rounded up. A ? is the same, for requests that may be in that row.

    median  at least 50 ms  at most 100 ms

    By server:
    ann (chart 1): 25 requests
      median  at least 0  at most 10 ms
    bob (chart 2): 31 requests
      median  at least 50 ms  at most 100 ms
    cy (chart 3): not compared, since no request is certain

    median: bob is slower than ann by 40 ms to 100 ms

    """
  with_tool(() => {
    expect run_command("--compare --skip 4 -p 50", input: three_speakers)
      == CommandResult { stdout: expected }
  })
}

test "a verdict has no control characters" with scenarios {
  with_tool(() => {
    stdout = run_command("--compare -p 50", input: "<a\u{1b}> 0-5ms 3\n<b\u{7}> 6-9ms 3").stdout
    expect stdout.ends_with("\n\nmedian: b\u{fffd} is slower than a\u{fffd} by 1 ms to 10 ms\n")
  })
}

test "--server pools the charts that it names, and compares" with scenarios {
  input = """
    Alpha, Monday:
    0-10ms 20
    10-20ms 5

    Beta:
    0-40ms 2
    40-80ms 18

    Alpha, Tuesday:
    0-15ms 10
    15-30ms 5
    """
  expected = """
    Chart 1 (lines 2-3): 25 requests as printed, in rows from 0 to 20 ms
    Chart 2 (lines 6-7): 20 requests as printed, in rows from 0 to 80 ms
    Chart 3 (lines 10-11): 15 requests as printed, in rows from 0 to 30 ms

    Combined: exactly 60 requests from 3 charts

       0 to 35 ms  40 to 42  |####################?
    35 ms or more  18 to 20  |#########?
    Each # is 2 requests, rounded up. A ? is the same, for requests that may be in that row.

    median  at least 0  at most 15 ms

    By server:
    alpha (charts 1, 3): 40 requests
      median  at least 0  at most 10 ms
    server 2 (chart 2): 20 requests
      median  at least 40 ms  at most 80 ms

    median: server 2 is slower than alpha by 30 ms to 80 ms

    """
  with_tool(() => {
    expect run_command("--server alpha=3,1 -p 50 -e 35ms", input: input)
      == CommandResult { stdout: expected }
  })
}

test "--server outranks a speaker, and --skip outranks it" with scenarios {
  with_tool(() => {
    named = run_command(
      "--server 'a = b=2,2' --server 'a = b=2' --server ann=3,4 --skip 4",
      input: three_speakers,
    )
    expect servers_in(named) == ["ann (charts 1, 3): 25 requests", "a = b (chart 2): 31 requests"]
    expect servers_in(run_command("--server ann=4", input: three_speakers))[..2] == [
      "ann (charts 1, 4): not compared, since chart 4 was left out",
      "bob (chart 2): 31 requests",
    ]
    expect servers_in(run_command("--server 'server 2=1'", input: two_charts))
      == ["server 2 (charts 1, 2): 45 requests"]
  })
}

test "--server takes a name and charts that were found, and one name for each" with scenarios {
  value = each(
    "alpha=1,2 --server beta=2",
    "a=1 --server A=1 --skip 1",
    "=1",
    "a",
    "1",
    "a=",
    "a=0",
    "a=3",
    "a=1,",
    "a=1=x",
    "a=-1",
  )
  with_tool(() => {
    expect_refusal("--server {value}", each(two_charts, "hello"), "--server")
  })
}

test "the limit is on servers, after their charts are pooled" with scenarios {
  input = "mine\n0-5ms 3\n\n".repeat(21)
  with_tool(() => {
    expect_refusal("--server a=1", input, "--server")
    expect servers_in(run_command("--server a=1,21", input: input)).size == 20
  })
}

test "--digits rounds the percentiles, and not the chart's line or the histogram" with scenarios {
  input = """
    @usecs:
    [8K, 16K)     100 |@@@@@               |
    [16K, 32K)    400 |@@@@@@@@@@@@@@@@@@@@|
    [32K, 64K)     80 |@@@@                |
    [1M, 2M)       20 |@                   |
    """
  expected = """
    Chart 1 (lines 2-5): 600 requests as printed, in rows from 8.192 ms to 2.097152 s

    Combined: exactly 600 requests from 1 chart

       8.192 ms to 16.384 ms  100  |##########
      16.384 ms to 32.768 ms  400  |########################################
      32.768 ms to 65.536 ms   80  |########
     65.536 ms to 1.048576 s    0  |
    1.048576 s to 2.097152 s   20  |##
    Each # is 10 requests, rounded up.

    median  at least 16 ms  at most 33 ms
    p99     at least 1 s    at most 2.1 s

    """
  with_tool(() => {
    expect run_command("--digits 2 -p 50,99", input: input) == CommandResult { stdout: expected }
  })
}

test "a time that fits in the digits is printed as before" with scenarios {
  input = """
    @usecs:
    [8K, 16K)     100 |@@@@@               |
    [16K, 32K)    400 |@@@@@@@@@@@@@@@@@@@@|
    [32K, 64K)     80 |@@@@                |
    [1M, 2M)       20 |@                   |
    """
  expected = """
    Chart 1 (lines 2-5): 600 requests as printed, in rows from 8.192 ms to 2.097152 s

    Combined: exactly 600 requests from 1 chart

       8.192 ms to 16.384 ms  100  |##########
      16.384 ms to 32.768 ms  400  |########################################
      32.768 ms to 65.536 ms   80  |########
     65.536 ms to 1.048576 s    0  |
    1.048576 s to 2.097152 s   20  |##
    Each # is 10 requests, rounded up.

    median   at least 16.384 ms   at most 32.768 ms
    slowest  at least 1.048576 s  at most 2.097152 s

    """
  with_tool(() => {
    expect run_command("--digits 9 -p 50,100", input: input) == CommandResult { stdout: expected }
  })
}

test "a rounded time takes the unit that suits it" with scenarios {
  input = """
    0-12.38ms ## 20
    12.38-500.2ms # 10
    500.2-999.7ms ###### 60
    999.7-1234ms 0
    1234ms+ # 10
    """
  expected = """
    Chart 1 (lines 1-5): 100 requests as printed, in rows from 0 up

    Combined: exactly 100 requests from 1 chart

           0 to 12.38 ms  20  |##########
    12.38 ms to 500.2 ms  10  |#####
    500.2 ms to 999.7 ms  60  |##############################
     999.7 ms to 1.234 s   0  |
         1.234 s or more  10  |#####
    Each # is 2 requests, rounded up.

    p10      at least 0       at most 12.4 ms
    median   at least 500 ms  at most 1 s
    slowest  at least 1.23 s  no upper bound

    """
  with_tool(() => {
    expect run_command("--digits 3 -p 10,50,100", input: input)
      == CommandResult { stdout: expected }
  })
}

test "--digits rounds no count and no edge" with scenarios {
  input = """
    each # = 10
    0-21ms #
    21-180ms ############
    180-410ms #
    410-2750ms ##
    """
  expected = """
    Chart 1 (lines 2-5): 124 to 196 requests by the scale on line 1, in rows from 0 to 2.75 s

    Combined: 124 to 196 requests from 1 chart

       0 to 125.5 ms   1 to 148  |#?????????????????????????????
    125.5 ms or more  12 to 177  |###?????????????????????????????????
    Each # is 5 requests, rounded up. A ? is the same, for requests that may be in that row.

    median   at least 20 ms   at most 200 ms
    slowest  at least 400 ms  at most 3 s

    """
  with_tool(() => {
    expect run_command("--digits 1 -p 50,100 -e 125.5ms", input: input)
      == CommandResult { stdout: expected }
  })
}

test "--digits takes a whole number from 1 to 9" with scenarios {
  value =
    each("0", "2.5", "10", "-1", "+2", "2.0", "' 2'", "2,3", "x", "''", "", "99999999999999999999")
  with_tool(() => {
    expect_refusal("--digits {value}", each("0-10ms ## 20\n10-20ms # 10\n", "hello"), "--digits")
  })
}

test "a bound is rounded outward, even where the other way is nearer" with scenarios {
  with_tool(() => {
    stdout =
      run_command("--digits 2 -p 99.99 --compare", input: "@usecs:\n[64K, 128K) 5 |@|").stdout
    row = "p99.99  at least 65 ms  at most 140 ms\n"
    expect stdout.contains("\n\n{row}\nBy server:\nserver 1 (chart 1): 5 requests\n  {row}")
  })
}

test "the longest time can be rounded up" with scenarios {
  with_tool(() => {
    expect run_command(
      "--digits 1 -p 50",
      input: "9223372036854775806-9223372036854775807ns 3",
    ).stdout.ends_with("\nmedian  at least 9000000000 s  at most 10000000000 s\n")
  })
}

test "--digits rounds each server's table and the gaps" with scenarios {
  input = """
    <ann> 0-16.384ms # 10
    <ann> 16.384-32.768ms ##### 50
    <bob> 65.536-134.1ms # 10
    <bob> 134.1-265.5ms #### 40
    """
  expected = """
    Chart 1 (lines 1-2, from ann): 60 requests as printed, in rows from 0 to 32.768 ms
    Chart 2 (lines 3-4, from bob): 50 requests as printed, in rows from 65.536 ms to 265.5 ms

    Combined: exactly 110 requests from 2 charts

            0 to 16.384 ms  10  |#####
    16.384 ms to 32.768 ms  50  |#########################
    32.768 ms to 65.536 ms   0  |
     65.536 ms to 134.1 ms  10  |#####
      134.1 ms to 265.5 ms  40  |####################
    Each # is 2 requests, rounded up.

    median  at least 16 ms  at most 33 ms

    By server:
    ann (chart 1): 60 requests
      median  at least 16 ms  at most 33 ms
    bob (chart 2): 50 requests
      median  at least 130 ms  at most 270 ms

    median: bob is slower than ann by 100 ms to 250 ms

    """
  with_tool(() => {
    expect run_command("--digits 2 --compare -p 50", input: input)
      == CommandResult { stdout: expected }
  })
}

test "a gap is worked out from the full times, and rounded afterward" with scenarios {
  input = """
    <ann> 0-50ms # 10
    <ann> 50-99.6ms ### 30
    <bob> 100.4-250ms ### 30
    <bob> 250ms+ # 10
    """
  expected = """
    Chart 1 (lines 1-2, from ann): 40 requests as printed, in rows from 0 to 99.6 ms
    Chart 2 (lines 3-4, from bob): 40 requests as printed, in rows from 100.4 ms up

    Combined: exactly 80 requests from 2 charts

             0 to 50 ms  10  |##########
       50 ms to 99.6 ms  30  |##############################
    99.6 ms to 100.4 ms   0  |
     100.4 ms to 250 ms  30  |##############################
         250 ms or more  10  |##########
    Each # is 1 request, rounded up.

    median   at least 50 ms   at most 100 ms
    slowest  at least 250 ms  no upper bound

    By server:
    ann (chart 1): 40 requests
      median   at least 50 ms  at most 100 ms
      slowest  at least 50 ms  at most 100 ms
    bob (chart 2): 40 requests
      median   at least 100 ms  at most 250 ms
      slowest  at least 250 ms  no upper bound

    median: bob is slower than ann by 800 us to 200 ms
    slowest: bob is slower than ann by 150 ms or more

    """
  with_tool(() => {
    expect run_command("--digits 2 --compare -p 50,100", input: input)
      == CommandResult { stdout: expected }
  })
}

test "a gap is rounded outward, and its verdict stands though the rounded tables overlap"
    with scenarios {
  input = "@usecs:\n[64K, 128K) 5 |@|\n\n@usecs:\n[128K, 256K) 5 |@|\n\n@usecs:\n[1M, 2M) 5 |@|"
  expected = """
    ann (chart 1): 5 requests
      median  at least 65 ms  at most 140 ms
    cy (chart 2): 5 requests
      median  at least 130 ms  at most 270 ms
    bob (chart 3): 5 requests
      median  at least 1 s  at most 2.1 s

    median: cy is slower than ann by 0 to 200 ms
    median: bob is slower than ann by 910 ms to 2.1 s
    median: bob is slower than cy by 780 ms to 2 s

    """
  with_tool(() => {
    result =
      run_command("--digits 2 -p 50 --server ann=1 --server cy=2 --server bob=3", input: input)
    expect result.stdout.cut_text("\nBy server:\n").1 == expected
  })
}
