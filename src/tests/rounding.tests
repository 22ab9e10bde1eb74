// Rounding the bounds with --digits.
import server/scenarios { CommandResult, run_command }
import ../main { expect_refusal, with_tool }

test "--digits rounds the percentiles, and not the chart's line or the histogram" with scenarios {
  input = """
    @usecs:
    [8K, 16K)     100 |@@@@@               |
    [16K, 32K)    400 |@@@@@@@@@@@@@@@@@@@@|
    [32K, 64K)     80 |@@@@                |
    [1M, 2M)       20 |@                   |
    """
  expected = """
    Chart 1 (lines 2-5): 600 requests as printed, in rows from 8.192 ms to 2.097152 s

    Combined: exactly 600 requests from 1 chart

       8.192 ms to 16.384 ms  100  |##########
      16.384 ms to 32.768 ms  400  |########################################
      32.768 ms to 65.536 ms   80  |########
     65.536 ms to 1.048576 s    0  |
    1.048576 s to 2.097152 s   20  |##
    Each # is 10 requests, rounded up.

    median  at least 16 ms  at most 33 ms
    p99     at least 1 s    at most 2.1 s

    """
  with_tool(() => {
    expect run_command("--digits 2 -p 50,99", input: input) == CommandResult { stdout: expected }
  })
}

test "a time that fits in the digits is printed as before" with scenarios {
  input = """
    @usecs:
    [8K, 16K)     100 |@@@@@               |
    [16K, 32K)    400 |@@@@@@@@@@@@@@@@@@@@|
    [32K, 64K)     80 |@@@@                |
    [1M, 2M)       20 |@                   |
    """
  expected = """
    Chart 1 (lines 2-5): 600 requests as printed, in rows from 8.192 ms to 2.097152 s

    Combined: exactly 600 requests from 1 chart

       8.192 ms to 16.384 ms  100  |##########
      16.384 ms to 32.768 ms  400  |########################################
      32.768 ms to 65.536 ms   80  |########
     65.536 ms to 1.048576 s    0  |
    1.048576 s to 2.097152 s   20  |##
    Each # is 10 requests, rounded up.

    median   at least 16.384 ms   at most 32.768 ms
    slowest  at least 1.048576 s  at most 2.097152 s

    """
  with_tool(() => {
    expect run_command("--digits 9 -p 50,100", input: input) == CommandResult { stdout: expected }
  })
}

test "a rounded time takes the unit that suits it" with scenarios {
  input = """
    0-12.38ms ## 20
    12.38-500.2ms # 10
    500.2-999.7ms ###### 60
    999.7-1234ms 0
    1234ms+ # 10
    """
  expected = """
    Chart 1 (lines 1-5): 100 requests as printed, in rows from 0 up

    Combined: exactly 100 requests from 1 chart

           0 to 12.38 ms  20  |##########
    12.38 ms to 500.2 ms  10  |#####
    500.2 ms to 999.7 ms  60  |##############################
     999.7 ms to 1.234 s   0  |
         1.234 s or more  10  |#####
    Each # is 2 requests, rounded up.

    p10      at least 0       at most 12.4 ms
    median   at least 500 ms  at most 1 s
    slowest  at least 1.23 s  no upper bound

    """
  with_tool(() => {
    expect run_command("--digits 3 -p 10,50,100", input: input)
      == CommandResult { stdout: expected }
  })
}

test "--digits rounds no count and no edge" with scenarios {
  input = """
    each # = 10
    0-21ms #
    21-180ms ############
    180-410ms #
    410-2750ms ##
    """
  expected = """
    Chart 1 (lines 2-5): 124 to 196 requests by the scale on line 1, in rows from 0 to 2.75 s

    Combined: 124 to 196 requests from 1 chart

       0 to 125.5 ms   1 to 148  |#?????????????????????????????
    125.5 ms or more  12 to 177  |###?????????????????????????????????
    Each # is 5 requests, rounded up. A ? is the same, for requests that may be in that row.

    median   at least 20 ms   at most 200 ms
    slowest  at least 400 ms  at most 3 s

    """
  with_tool(() => {
    expect run_command("--digits 1 -p 50,100 -e 125.5ms", input: input)
      == CommandResult { stdout: expected }
  })
}

test "--digits takes a whole number from 1 to 9" with scenarios {
  value =
    each("0", "2.5", "10", "-1", "+2", "2.0", "' 2'", "2,3", "x", "''", "", "99999999999999999999")
  with_tool(() => {
    expect_refusal("--digits {value}", each("0-10ms ## 20\n10-20ms # 10\n", "hello"), "--digits")
  })
}

test "a bound is rounded outward, even where the other way is nearer" with scenarios {
  with_tool(() => {
    stdout =
      run_command("--digits 2 -p 99.99 --compare", input: "@usecs:\n[64K, 128K) 5 |@|").stdout
    row = "p99.99  at least 65 ms  at most 140 ms\n"
    expect stdout.contains("\n\n{row}\nBy server:\nserver 1 (chart 1): 5 requests\n  {row}")
  })
}

test "the longest time can be rounded up" with scenarios {
  with_tool(() => {
    expect run_command(
      "--digits 1 -p 50",
      input: "9223372036854775806-9223372036854775807ns 3",
    ).stdout.ends_with("\nmedian  at least 9000000000 s  at most 10000000000 s\n")
  })
}

test "--digits rounds each server's table and the gaps" with scenarios {
  input = """
    <ann> 0-16.384ms # 10
    <ann> 16.384-32.768ms ##### 50
    <bob> 65.536-134.1ms # 10
    <bob> 134.1-265.5ms #### 40
    """
  expected = """
    Chart 1 (lines 1-2, from ann): 60 requests as printed, in rows from 0 to 32.768 ms
    Chart 2 (lines 3-4, from bob): 50 requests as printed, in rows from 65.536 ms to 265.5 ms

    Combined: exactly 110 requests from 2 charts

            0 to 16.384 ms  10  |#####
    16.384 ms to 32.768 ms  50  |#########################
    32.768 ms to 65.536 ms   0  |
     65.536 ms to 134.1 ms  10  |#####
      134.1 ms to 265.5 ms  40  |####################
    Each # is 2 requests, rounded up.

    median  at least 16 ms  at most 33 ms

    By server:
    ann (chart 1): 60 requests
      median  at least 16 ms  at most 33 ms
    bob (chart 2): 50 requests
      median  at least 130 ms  at most 270 ms

    median: bob is slower than ann by 100 ms to 250 ms

    """
  with_tool(() => {
    expect run_command("--digits 2 --compare -p 50", input: input)
      == CommandResult { stdout: expected }
  })
}

test "a gap is worked out from the full times, and rounded afterward" with scenarios {
  input = """
    <ann> 0-50ms # 10
    <ann> 50-99.6ms ### 30
    <bob> 100.4-250ms ### 30
    <bob> 250ms+ # 10
    """
  expected = """
    Chart 1 (lines 1-2, from ann): 40 requests as printed, in rows from 0 to 99.6 ms
    Chart 2 (lines 3-4, from bob): 40 requests as printed, in rows from 100.4 ms up

    Combined: exactly 80 requests from 2 charts

             0 to 50 ms  10  |##########
       50 ms to 99.6 ms  30  |##############################
    99.6 ms to 100.4 ms   0  |
     100.4 ms to 250 ms  30  |##############################
         250 ms or more  10  |##########
    Each # is 1 request, rounded up.

    median   at least 50 ms   at most 100 ms
    slowest  at least 250 ms  no upper bound

    By server:
    ann (chart 1): 40 requests
      median   at least 50 ms  at most 100 ms
      slowest  at least 50 ms  at most 100 ms
    bob (chart 2): 40 requests
      median   at least 100 ms  at most 250 ms
      slowest  at least 250 ms  no upper bound

    median: bob is slower than ann by 800 us to 200 ms
    slowest: bob is slower than ann by 150 ms or more

    """
  with_tool(() => {
    expect run_command("--digits 2 --compare -p 50,100", input: input)
      == CommandResult { stdout: expected }
  })
}

test "a gap is rounded outward, and its verdict stands though the rounded tables overlap"
    with scenarios {
  input = "@usecs:\n[64K, 128K) 5 |@|\n\n@usecs:\n[128K, 256K) 5 |@|\n\n@usecs:\n[1M, 2M) 5 |@|"
  expected = """
    ann (chart 1): 5 requests
      median  at least 65 ms  at most 140 ms
    cy (chart 2): 5 requests
      median  at least 130 ms  at most 270 ms
    bob (chart 3): 5 requests
      median  at least 1 s  at most 2.1 s

    median: cy is slower than ann by 0 to 200 ms
    median: bob is slower than ann by 910 ms to 2.1 s
    median: bob is slower than cy by 780 ms to 2 s

    """
  with_tool(() => {
    result =
      run_command("--digits 2 -p 50 --server ann=1 --server cy=2 --server bob=3", input: input)
    expect result.stdout.cut_text("\nBy server:\n").1 == expected
  })
}
