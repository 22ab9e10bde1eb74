// Comparing servers with --compare and --server.
import server/scenarios { CommandResult, run_command, write_file }
import ../main { expect_refusal, two_charts, with_tool }

// The lines that name the servers, without their tables.
fn servers_in(result: CommandResult) -> List<Text> {
  section = result.stdout.cut_text("\n\nBy server:\n").1 else panic("there's no comparison")
  section.cut_text("\n\n").0.lines().filter(line => not line.starts_with(" ")).map(line => "{line}")
}

test "--compare adds a table for each server to the usual report" with scenarios {
  added = """

    By server:
    alpha (chart 1): 120 requests
      median   at least 0      at most 10 ms
      slowest  at least 20 ms  at most 50 ms
    beta (chart 2): 81 requests
      median   at least 0      at most 25 ms
      slowest  at least 50 ms  no upper bound

    median: can't tell
    slowest: beta is slower than alpha by 0 or more

    """
  arguments = "-p 50,100 {each("", "-e 15ms")} alpha beta"
  with_tool(() => {
    expect run_command("--compare {arguments}").stdout == run_command(arguments).stdout + added
  })
}

test "a server is named by its speaker, its file or its chart's number" with scenarios {
  input =
    "0-5ms 1\n\n<Ann> 0-5ms 2\n<alpha> 0-5ms 3\n<ann> 0-5ms 4\n<a\u{1b}> 0-5ms 5\n<a\u{7}> 0-5ms 6"
  with_tool(() => {
    expect servers_in(run_command("--compare alpha - alpha", input: input)) == [
      "alpha (charts 1, 4, 8): 243 requests",
      "- (chart 2): 1 request",
      "Ann (chart 3): 2 requests",
      "ann (chart 5): 4 requests",
      "a\u{fffd} (chart 6): 5 requests",
      "a\u{fffd} (chart 7): 6 requests",
    ]
    expect servers_in(run_command("--compare alpha")) == ["server 1 (chart 1): 120 requests"]
  })
}

test "a server isn't compared until each of its charts that's left out is skipped" with scenarios {
  input = "<bob> 0-5ms ##\n<ann> 0-5ms 0\n<bob> mine\n<bob> 0-5ms 0\n<bob> and more\n<bob> 0-9ms ##"
  ann = "ann (chart 2): not compared, since no request is certain"
  with_tool(() => {
    expect servers_in(run_command("--compare", input: input))
      == ["bob (charts 1, 3, 4): not compared, since chart 1 was left out", ann]
    expect servers_in(run_command("--compare --skip 1", input: input))
      == [ann, "bob (charts 3, 4): not compared, since chart 4 was left out"]
    expect servers_in(run_command("--compare --skip 1,2,4", input: input))
      == ["bob (chart 3): not compared, since no request is certain"]
    expect servers_in(run_command("--compare --skip 1,2,3", input: input))
      == ["bob (chart 4): not compared, since chart 4 was left out"]
  })
}

test "20 servers can be compared, and no more" with scenarios {
  input = "mine\n0-5ms 3\n\n".repeat(20)
    + "mine\n{each("0-5ms 3", "0-5ms ##", "0-5ms 9223372036854775807")}"
  with_tool(() => {
    expect_refusal("--compare", input, "--compare")
    expect servers_in(run_command("--compare --skip 21", input: input)).size == 20
  })
}

test "a total that's too large is refused, for one server or for all" with scenarios {
  input = "<ann> 0-1s 9223372036854775807\n<{each("ann", "bob")}> 1-2s 1"
  with_tool(() => {
    expect run_command("--compare", input: input) == CommandResult {
      exit_code: 1,
      stderr: "histmerge: the counts add up to more than can be counted\n",
    }
  })
}

test "a speaker's charts are pooled, and a server that's surely slower is named" with scenarios {
  input = """
    <ann> 0-50ms 50
    <ann> 50-100ms 10
    <bob> each # = 10
    <bob> 0-100ms #
    <bob> 100-400ms ##########
    <ann> and from the evening
    <ann> 0-25ms 35
    <ann> 25-500ms 5
    """
  expected = """
    Chart 1 (lines 1-2, from ann): 60 requests as printed, in rows from 0 to 100 ms
    Chart 2 (lines 4-5, from bob): 92 to 128 requests by the scale on line 3, in rows from 0 to 400 ms
    Chart 3 (lines 7-8, from ann): 40 requests as printed, in rows from 0 to 500 ms

    Combined: 192 to 228 requests from 3 charts

          0 to 25 ms  35 to 104  |############???????????????????????
     25 ms to 100 ms   10 to 84  |####????????????????????????
    100 ms to 400 ms  91 to 114  |###############################???????
    400 ms to 500 ms     0 to 5  |??
    Each # is 3 requests, rounded up. A ? is the same, for requests that may be in that row.

    median  at least 25 ms   at most 400 ms
    p99     at least 100 ms  at most 500 ms

    By server:
    ann (charts 1, 3): 100 requests
      median  at least 0      at most 50 ms
      p99     at least 50 ms  at most 500 ms
    bob (chart 2): 92 to 128 requests
      median  at least 100 ms  at most 400 ms
      p99     at least 100 ms  at most 400 ms

    median: bob is slower than ann by 50 ms to 400 ms
    p99: can't tell

    """
  with_tool(() => {
    expect run_command("--compare -p 50,99", input: input) == CommandResult { stdout: expected }
  })
}

test "verdicts go by percentile, then by the slower server, then by the faster" with scenarios {
  expected = """
    Chart 1 (a.txt, lines 1-2): 40 requests as printed, in rows from 0 to 200 ms
    Chart 2 (b.txt, lines 1-2): 40 requests as printed, in rows from 0 to 100 ms
    Chart 3 (c.txt, lines 1-3): 40 requests as printed, in rows from 0 up

    Combined: exactly 120 requests from 3 charts

          0 to 50 ms  30 to 41  |###############??????
     50 ms to 100 ms  10 to 21  |#####??????
    100 ms to 200 ms  30 to 31  |###############?
    200 ms to 500 ms    0 to 1  |?
       500 ms to 2 s        30  |###############
         2 s or more         9  |#####
    Each # is 2 requests, rounded up. A ? is the same, for requests that may be in that row.

    slowest  at least 2 s     no upper bound
    median   at least 100 ms  at most 200 ms

    By server:
    a.txt (chart 1): 40 requests
      slowest  at least 100 ms  at most 200 ms
      median   at least 100 ms  at most 200 ms
    b.txt (chart 2): 40 requests
      slowest  at least 50 ms  at most 100 ms
      median   at least 0      at most 50 ms
    c.txt (chart 3): 40 requests
      slowest  at least 2 s     no upper bound
      median   at least 500 ms  at most 2 s

    slowest: a.txt is slower than b.txt by 0 to 150 ms
    slowest: c.txt is slower than a.txt by 1.8 s or more
    slowest: c.txt is slower than b.txt by 1.9 s or more
    median: a.txt is slower than b.txt by 50 ms to 200 ms
    median: c.txt is slower than a.txt by 300 ms to 1.9 s
    median: c.txt is slower than b.txt by 450 ms to 2 s

    """
  with_tool(() => {
    write_file("a.txt", "0-100ms 10\n100-200ms 30\n")
    write_file("b.txt", "0-50ms 30\n50-100ms 10\n")
    write_file("c.txt", "0-500ms 1\n500ms-2s 30\n>=2s 9\n")
    expect run_command("--compare -p 100,50 a.txt b.txt c.txt")
      == CommandResult { stdout: expected }
  })
}

const three_speakers = """
  <ann> 0-10ms 20
  <ann> 10-20ms 5
  <bob> 0-50ms 1
  <bob> 50-100ms 30
  <cy> 0-10ms 0
  <cy> 10-20ms 0
  <bob> and last week
  <bob> 0-5ms ## 1.2k
  <bob> 5-10ms # 600
  """

test "a server with a chart left out, or no certain request, gets no verdict" with scenarios {
  expected = """
    Chart 1 (lines 1-2, from ann): 25 requests as printed, in rows from 0 to 20 ms
    Chart 2 (lines 3-4, from bob): 31 requests as printed, in rows from 0 to 100 ms
    Chart 3 (lines 5-6, from cy): 0 requests as printed, in rows from 0 to 20 ms
    Chart 4 (lines 8-9, from bob): LEFT OUT
      line 8: this looks like a row, but it can't be read

    Combined: exactly 56 requests from only 3 of 4 charts

         0 to 10 ms  20 to 21  |####################?
     10 ms to 20 ms    5 to 6  |#####?
     20 ms to 50 ms    0 to 1  |?
    50 ms to 100 ms        30  |##############################
    Each # is 1 request, rounded up. A ? is the same, for requests that may be in that row.

    median  at least 50 ms  at most 100 ms

    By server:
    ann (chart 1): 25 requests
      median  at least 0  at most 10 ms
    bob (charts 2, 4): not compared, since chart 4 was left out
    cy (chart 3): not compared, since no request is certain

    There aren't two servers to compare.

    """
  with_tool(() => {
    expect run_command("--compare -p 50", input: three_speakers)
      == CommandResult { exit_code: 1, stdout: expected, stderr: "histmerge: left out 1 chart\n" }
  })
}

test "a server gets its verdict once the chart that was left out is skipped" with scenarios {
  expected = """
    Chart 1 (lines 1-2, from ann): 25 requests as printed, in rows from 0 to 20 ms
    Chart 2 (lines 3-4, from bob): 31 requests as printed, in rows from 0 to 100 ms
    Chart 3 (lines 5-6, from cy): 0 requests as printed, in rows from 0 to 20 ms
    Chart 4 (lines 8-9, from bob): SKIPPED

    Combined: exactly 56 requests from 3 charts, with 1 skipped

         0 to 10 ms  20 to 21  |####################?
     10 ms to 20 ms    5 to 6  |#####?
     20 ms to 50 ms    0 to 1  |?
    50 ms to 100 ms        30  |##############################
    Each # is 1 request, rounded up. A ? is the same, for requests that may be in that row.

    median  at least 50 ms  at most 100 ms

    By server:
    ann (chart 1): 25 requests
      median  at least 0  at most 10 ms
    bob (chart 2): 31 requests
      median  at least 50 ms  at most 100 ms
    cy (chart 3): not compared, since no request is certain

    median: bob is slower than ann by 40 ms to 100 ms

    """
  with_tool(() => {
    expect run_command("--compare --skip 4 -p 50", input: three_speakers)
      == CommandResult { stdout: expected }
  })
}

test "a verdict has no control characters" with scenarios {
  with_tool(() => {
    stdout = run_command("--compare -p 50", input: "<a\u{1b}> 0-5ms 3\n<b\u{7}> 6-9ms 3").stdout
    expect stdout.ends_with("\n\nmedian: b\u{fffd} is slower than a\u{fffd} by 1 ms to 10 ms\n")
  })
}

test "--server pools the charts that it names, and compares" with scenarios {
  input = """
    Alpha, Monday:
    0-10ms 20
    10-20ms 5

    Beta:
    0-40ms 2
    40-80ms 18

    Alpha, Tuesday:
    0-15ms 10
    15-30ms 5
    """
  expected = """
    Chart 1 (lines 2-3): 25 requests as printed, in rows from 0 to 20 ms
    Chart 2 (lines 6-7): 20 requests as printed, in rows from 0 to 80 ms
    Chart 3 (lines 10-11): 15 requests as printed, in rows from 0 to 30 ms

    Combined: exactly 60 requests from 3 charts

       0 to 35 ms  40 to 42  |####################?
    35 ms or more  18 to 20  |#########?
    Each # is 2 requests, rounded up. A ? is the same, for requests that may be in that row.

    median  at least 0  at most 15 ms

    By server:
    alpha (charts 1, 3): 40 requests
      median  at least 0  at most 10 ms
    server 2 (chart 2): 20 requests
      median  at least 40 ms  at most 80 ms

    median: server 2 is slower than alpha by 30 ms to 80 ms

    """
  with_tool(() => {
    expect run_command("--server alpha=3,1 -p 50 -e 35ms", input: input)
      == CommandResult { stdout: expected }
  })
}

test "--server outranks a speaker, and --skip outranks it" with scenarios {
  with_tool(() => {
    named = run_command(
      "--server 'a = b=2,2' --server 'a = b=2' --server ann=3,4 --skip 4",
      input: three_speakers,
    )
    expect servers_in(named) == ["ann (charts 1, 3): 25 requests", "a = b (chart 2): 31 requests"]
    expect servers_in(run_command("--server ann=4", input: three_speakers))[..2] == [
      "ann (charts 1, 4): not compared, since chart 4 was left out",
      "bob (chart 2): 31 requests",
    ]
    expect servers_in(run_command("--server 'server 2=1'", input: two_charts))
      == ["server 2 (charts 1, 2): 45 requests"]
  })
}

test "--server takes a name and charts that were found, and one name for each" with scenarios {
  value = each(
    "alpha=1,2 --server beta=2",
    "a=1 --server A=1 --skip 1",
    "=1",
    "a",
    "1",
    "a=",
    "a=0",
    "a=3",
    "a=1,",
    "a=1=x",
    "a=-1",
  )
  with_tool(() => {
    expect_refusal("--server {value}", each(two_charts, "hello"), "--server")
  })
}

test "the limit is on servers, after their charts are pooled" with scenarios {
  input = "mine\n0-5ms 3\n\n".repeat(21)
  with_tool(() => {
    expect_refusal("--server a=1", input, "--server")
    expect servers_in(run_command("--server a=1,21", input: input)).size == 20
  })
}
