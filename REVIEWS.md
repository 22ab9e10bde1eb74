# Reviews

Bugs 3, 10 and 11 have since been fixed, and so has the bar that was cut short. So have bug 1, but
for its table, and bug 15, but for its sizes and `@h:`. The other findings still stand.

## 2027-01-08, after `--digits` (c99819e)

### What was tried
- 1,500 random chat logs drawn from known times, with `--compare`, with and without `--digits`. Every
  percentile and all 2,051 verdicts held the real times, and each rounded end was the right one.
- 12,000 jumbles of rows, signs and chat, and the largest counts and times. Nothing crashed.
- A million rows with `--compare --digits 2` (5 s, 874 MB), and very long lines, quotations and logs.
- The report piped back in, a file named twice, CRLF, a byte order mark, a full disk and wrong options.
- By hand: tables, HTML, other tools' layouts, chat that resembles a chart, and the gaps named below.

No bug was found in combining, comparing or rounding. All of these are in reading the text.

### Bugs, worst first
Unless it says otherwise, each exits with 0 and has no note about the fault.

**1. A whole chart vanishes if its labels are single numbers and its bars are of another mark.**

    0-10ms ### 30

    beta, latency (ms)
    100 |======== 40
    200 |==== 20
    900 |== 10

Right: beta's chart is reported as left out, with exit code 1, as it is when its bars are of `#`.
README.md says so both of rows with one time and of bars of another mark, and so does rule 6.
Got: `exactly 30 requests from 1 chart` and `slowest at least 0 at most 10 ms`, with no word of
beta. It's the same with bars of `+`, and with each of these in place of beta's three rows:

    fast (0-100ms): 40 ok          40 requests in 100-200ms          | from | to | count |
    slow (100-900ms): 20 ok        20 requests in 200-900ms          |---|---|---|
                                                                     | 100 | 200 | 40 |
                                                                     | 200 | 900 | 20 |

Only the table might pass for the "list of bare numbers" that README.md excepts.

**2. A table of upper ends with a line between its rows is added up, though it may be cumulative.**

    +--------+-----+
    | <10ms  | 50  |
    +--------+-----+
    | <50ms  | 90  |
    +--------+-----+
    | <500ms | 100 |
    +--------+-----+

Right: one chart, left out since it may be cumulative, as it is without the ruled lines. NOTES.md
says that a ruled line doesn't end a chart if the times go on past it. Got: three charts and
`exactly 240 requests`, where a cumulative table has 100. Even under the title `Cumulative`, only the
first row is left out (exit code 1), and the other two are counted. Likewise a heading's unit only
reaches the first row: under `Latency (s)`, with `--unit ms`, the rows `<1`, `<5` and `<30` with
ruled lines between them end at 1 s, 5 ms and 30 ms.

**3. A question later on the line cancels "cumulative", "log scale" and "in thousands".**

    Cumulative counts from last night. Can anyone compare?
    0-10ms ## 20
    10-20ms ## 21
    20-30ms ## 22

Right: left out, as it is without the second sentence. NOTES.md excepts a question, but the first
sentence is a statement. Got: `exactly 63 requests` and `median at least 10 ms`. Really there are 22,
and the median is below 10 ms. `These bars are log scale. Can anyone compare?` and
`Counts are in thousands. Does this look right?` are passed over too, and so is the heading
`xenon cumulative`, where the server's name ends in "non".

**4. A row with no upper end takes its count for that end.**

    0..1s   40  ########
    1..2s   20  ####
    2s..     5  #

Right: exactly 65 requests with no upper bound on the slowest, or else the chart is left out (rules
1 to 3). Got: the last row is 2 s to 5 s with no count, so `61 to 71 requests` and
`slowest at least 2 s at most 5 s`. It's the same with `2s -       5  #`.

**5. A sliver that marks an empty row, or an axis, is counted as requests.**

    100ms-200ms  25%  ██▌5
    200ms-300ms  75%  ███████▌15
    300ms-400ms  0%   ▏
    400ms-500ms  0%   ▏

Right: bounds that allow 20 requests, the slowest of them under 300 ms. The first two rows have 100%
of them, and `▏` is an eighth of a mark, so it's less than one mark from zero (rules 1 and 5).
Got: `22 to 28 requests` and `slowest at least 400 ms`. Where `▏` is the axis, as in `each █ = 10`
over `0-10ms ▏████`, `10-20ms ▏██` and `20-30ms ▏`, every bar gains a mark and the empty row gets
`1 to 19` requests.

**6. `<pre>` is taken for a speaker, which cuts a chart off from its heading.** With `--unit ms`:

    Response time in seconds
    <pre>
    0-1 #### 40
    1-2 # 10
    </pre>

Right: the rows are in seconds, or at least line 1 is pointed out, as NOTES.md says of a chart that's
read by `--unit`. Got: a chart `from pre`, and `slowest at least 1 ms at most 2 ms`. Likewise
`--scale` replaces a scale stated above the tag, without that line being pointed out, and `--compare`
pools all such charts as one server, `pre`.

**7. Ordinary chat is read as a scale or a unit.** With `--scale 10`:

    Our disk is slow, one block is 4096 bytes.

    0-10ms ####
    10-20ms #

Right: 32 to 68 requests, since bytes aren't requests. Got: `12,290 to 28,670 requests by the scale
on line 1`. And with `--unit ms`, the heading `Latency in us east` puts `0-10` and `10-20` in
microseconds. The list of charts does show both guesses.

**8. In a chart of upper ends, a row takes the unit of the row above, and not the heading's.**

    Latency (ms)
    <50us 40
    <100 30
    <1000 2

Right: the second row ends at 100 ms, since by NOTES.md a unit comes from the row and then the
heading. Got: it ends at 100 us, while the third starts at 100 ms. So p70 is `at most 100 us`.

**9. A bpftrace map with a key loses its unit.** The heading `@usecs[nginx]:` over `[256, 512) 3 |@@@|`
and `[512, 1K) 5 |@@@@@|` should give microseconds, as `@usecs:` does. The chart is left out because
`the times have no unit`, with exit code 1, so no wrong answer is given.

### For the owner to decide
README.md or NOTES.md names each of these gaps. Each was tried, exits with 0 and can mislead.

- **A last row that's lost in silence.** After `0-10ms ### 30` and `10-20ms # 10`, the slowest is
  `at most 20 ms` though the chart goes on with `no reply ++++`, with a blank line and `no reply 2`,
  or with `total 40` and `timed out 2`. So it is with `max | 2` below rows such as `10-20ms | 10`.
- **A chart in pieces.** Under `Time (s)`, with `--unit ms`, the rows `0-1`, `1-2`, a blank line, `5-6`
  and `6-7` give `slowest at most 2 s`, since the last two are read as milliseconds.
- **One title over several charts.** `All cumulative`, a paragraph above two named charts, is pointed
  out for the first alone, and both are added up.
- **A scale that names its server.** `Beta, each # = 20` is Alpha's if it touches only Alpha's chart.
- **A quotation that begins at `<50ms`** is counted again with no note, so 41 requests become 52.
- **`0-4ms`, `10-14ms`** gives `at most 14 ms`, though the tool may have put 14.9 ms in that row.
- **`each # = about 100`** only allows 99.5 to 100.5. Someone who writes that may well mean 96.

They don't name these two, which could fairly go either way.

- **Percentages with the sign only in the heading.** Under `| latency | % of requests |`, the cells `90`
  and `10` are `exactly 100 requests`, and the chart gets that weight among the others.
- **A bar that was cut short.** At `each # = 10`, `##########…` is 91 to 109 requests, with no note.

## 2027-01-08, a second look (141daec)
The code is the same as in the review above. Its findings aren't repeated, and its numbers go on here.

### What was tried
- 2,000 random charts, plain, indented, quoted or spoken, with and without blank lines between two
  rows (rule 7). Only bug 18 changed an answer. With random `-e`, every new row held its real count.
- A message cut at every byte, links, a pipe, a folder, `-` twice, color codes and odd option values.
- 50,000 speakers, titles, scales or ruled rows, 5,000 edges and 100 percentiles. None took over 6 s.
- By hand: several speakers' turns, footers, headings that resemble rows, lines with two scales, rows
  in other orders, and the layouts of bcc, bpftrace, pandas, CSV and JSON.

Nothing crashed, and again every bug is in reading the text.

### Bugs, worst first
Unless it says otherwise, each exits with 0 and has no note about the fault.

**10. One person's chart goes to the speaker before, who is then called slower.** With `--compare`:

    <ann> mine:
    0-10ms #### 40
    <Bob Smith> mine:
    100-200ms ######## 80
    <cy> mine:
    30-40ms ### 30

Right: the second chart isn't ann's, and cy is slower than ann (rule 9). Got: `ann (charts 1, 2)` and
`median: ann is slower than cy by 60 ms to 170 ms`. It's the same with `[12:01 PM] <bob> mine:`.

**11. A blank line after a speaker's words cuts them off from the chart, and can join two charts.**

    <ann> mine:

    each # = 10
    0-10ms ####
    10-20ms ##
    <bob> mine, each # = 100:

    50-100ms ###
    100-200ms #

Right: two charts, since the rows don't meet and words come between them. They have 244 to 676
requests, and the median is at least 50 ms. Got: one chart on lines 4-9, with
`64 to 136 requests by the scale on line 3`. With printed counts, they're still one chart and one
server. Likewise `<ann> Response time in seconds:`, a blank line, `0-1 #### 40` and `1-2 # 10` give
`slowest at most 2 ms` with `--unit ms`, and `--scale` replaces a scale that's stated there. NOTES.md
says that such a line is pointed out, and neither is.

**12. Of two scales joined by "and", the second is used for everything.**

    each # = 100 and each * = 10
    0-10ms ###**
    10-20ms #*

Right: bounds that allow 430 requests, or the chart is left out, as it is with a comma for the "and"
(rule 5). Got: `52 to 88 requests by the scale on line 1`. And below
`For alpha each # = 10 and for beta each # = 200.`, alpha's bars `####` and `#` are `602 to 1,398`
requests, where they stand for 32 to 68.

**13. A heading that begins with "Over" is a row of very slow requests.**

    Over 5 min, 60 requests:
    0-10ms 40
    10-20ms 20

Right: exactly 60 requests, the median under 10 ms and the slowest under 20 ms, as under
`In 5 min, 60 requests:`. Got: `exactly 120 requests`, `median at least 10 ms` and
`slowest at least 300 s`. With a blank line after it, the heading is a chart by itself. So is a
shell's job number, `[1] 23456`, which with `--unit ms` adds 23,456 requests of 1 to 2 ms.

**14. A "cumulative" footer leaves out the next chart, and its own is added up.**

    Alpha
    0-10ms ## 20
    10-20ms ## 21
    20-30ms ## 22
    (these counts are cumulative)
    Beta
    0-10ms #### 40
    10-20ms # 10

Right: Alpha's is left out, since by NOTES.md the lines that touch a chart below count. Got: Beta's
is left out (exit code 1), and Alpha's 22 requests are `exactly 63`, with no note. `--skip 2` then
exits with 0. It's the same between one speaker's two charts in an IRC log, which has no blank lines.
A unit slips down too. With `--unit s` and the footers `(times in seconds)` and `(times in ms)`,
Beta's `100-200` is in seconds, and the exit code is 0.

**15. `--unit` silently replaces a unit that the heading plainly gives.** With `--unit ms`:

    Latency(us)
    0-10 #### 40
    10-20 # 10

Right: microseconds, as under `Latency (us)`. Or else line 1 is pointed out, as NOTES.md says of a
line that mentions another unit. Got: `slowest at least 10 ms`. It's the same with `Latency(s)`,
`Time (Sec)`, `LATENCY (S)`, `sec | count`, `us : count distribution` and `Response time, minutes`.
Charts of sizes, under bpftrace's `@bytes:` or bcc's `Kbytes : count distribution`, are added in as
times too. The other way round, a map named `@h:` is in hours even with `--unit us`.

**16. Counts in thousands, and cumulative ones, are missed by a small change of wording.** Under
`Counts x1000`, the rows `0-10ms #### 40` and `10-20ms # 10` are left out. Right: the same under
`Counts ×1000`, `Counts x 1000`, `Counts (x1,000)`, `counts in hundreds`, `Cum. count` and
`Yesterday was not cumulative, but today is cumulative.`, since NOTES.md says "or the like". Got:
each chart is counted as printed.

**17. More charts vanish whole.** Each of these is set apart from `0-10ms ### 30` by a blank line:

    | ms    | 0-100 | 100-900 |      latency (ms)      beta: 0-100ms 40, 100-900ms 20
    |-------|-------|---------|      > 10  50
    | count | 40    | 20      |      > 50  9

Right: it's reported as left out (rule 6), as the second is when written `>10` and `>50`. Got:
`exactly 30 requests from 1 chart`. So it is with `0‑100  40` and `100‑900  20` under `latency (ms)`,
where the hyphens are U+2011, the kind that doesn't break.

**18. A quoted blank line and a plain one, together, make a chart unreadable.** The lines are
`> 0-10ms ### 30`, `> 10-20ms # 10`, `>`, an empty line and `> 20-30ms # 10`. Right: exactly 50
requests, as without the `>` line (rule 7). Got: left out, with exit code 1, so no wrong answer is given.

### For the owner to decide
Each follows a rule in README.md or NOTES.md. Each was tried, exits with 0 and can mislead.

- **Rows sorted by count, or as text, become two charts,** since the times start again. Under
  `Time (s)`, with `--unit ms`, the last two of `10-20 50`, `20-30 30`, `0-10 15` and `30-40 5` are
  in milliseconds, with no note. `--compare` says that `server 1 is slower than server 2 by 9.99 s
  to 20 s`, though there's one chart. The lower piece loses its scale to `--scale` as well.
- **A warning after the last chart.** `Note that these counts are cumulative.` gets no note if a
  blank line or another speaker's name comes before it. A scale past a blank line is used.
- **One row's unit outranks `--unit`.** With `--unit ms`, the rows `100-200`, `200-500` and `1-2s`
  give `median at least 100 s`.
- **A scale in a remark.** In `0-10ms ####  <- each # = 100`, it loses to `--scale 10` with no note.
- **A later answer is a row.** `<ann> 5-10 min`, in reply to someone else's question, is "just below"
  ann's chart, and turns `slowest at most 20 ms` into `at most 600 s`.

These could fairly go either way, and aren't named.

- **One bar of `.`, `-` or `░` among bars of `#` is empty.** At 10 for each mark, `20-500ms ......`
  is 0 to 9 requests. With `▒`, the chart is left out.
- **Any column of whole numbers is the counts,** even under `| range | req/s |` or `| range | mean |`.
- **`each # = 1.2k` is exactly 1,200,** though a count of `1.2k` is refused as rounded.
