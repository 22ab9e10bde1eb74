# Notes

## Rules that must always hold
README.md lists the pastes that are still misread, which break some of these rules and those below.

1. The real median, and every other real percentile, is never outside the bounds that I'm shown.
2. A count that my chart prints is used as printed, whatever its bar looks like, and I'm told when
   the two disagree.
3. When every count is printed, the combined total is exactly their sum.
4. A bucket that straddles a new boundary is never shared out. Any number of its requests may be on
   either side.
5. A bar with no count stands for every count that could have drawn it.
6. A chart is never left out, or counted with a row missing, without my being told, except for the
   rows that README.md says can be taken for chat in silence.
7. A blank line between two rows that meet never changes my total or my bounds, with two exceptions.
   If it makes every row double-spaced, a lone row after the next blank line joins the chart. And
   where the times turn back, as in `0-10`, `10-20`, a blank line and `0-10`, it parts two charts
   that would otherwise overlap and be left out.
8. Printing my counts never hands my scale to another chart.
9. A server that's called slower really was, by an amount within the gap shown, wherever its
   requests fell in their rows.
10. No server is judged with one of its charts left out, unless I skipped it.
11. Skipping a chart never changes how another is counted.
12. With `--digits`, a time that already fits in that many digits is printed just as without it.
13. Rounding never changes who is called slower.
14. `--digits` rounds outward: a lower end goes down, and an upper end goes up.
15. A space in my name never changes whose a chart is.
16. A warning still counts when another sentence follows it.
17. Putting `(US)` after my server's name in a heading never changes my chart's times. Rule 1
    outranks this where the heading would be mistaken for a row without it.

## Other rules
These add to what SPEC.md and README.md say.

### Rows
- Stars that pair up as Markdown's emphasis does, as in `**# = 10**`, aren't marks.
- A remark after `<-` on a row is ignored, unless it's only a count and the row has no other.
- In brackets, K, M and G are powers of 1,024, as bpftrace has them.
- A row that goes on past its written end, as `0-9` does before `10-19` and as `4 -> 7` does, goes
  on for one more unit of its last digit, but never into the next row. So does a single value such
  as `[1]`.
- `<10`, `<50`, `<100` are read as consecutive rows only if a count or a bar falls somewhere among
  them. Otherwise the chart may be cumulative, and is left out.
- Dots still end a bar if a space or a `|` comes between. A row with only `...` has an empty bar.
- Times are whole nanoseconds, up to 292 years, and counts and their total are below 2^63.

### Where a chart begins and ends
- A blank line ends a chart, but for the cases that README.md gives, and so do times that start
  again. A ruled line or `...` doesn't, if the times go on past it. The report points out `...` in
  or beside a chart, since it may stand for rows.
- A line that touches a chart and looks like a row leaves the chart out. That's one with a bar of
  known marks, or whose label is only a range, or times and words about speed, as `timed out` is.
  Below a chart, it's also a wrapped bar or count, or any label with a `|` and a count. A label
  alone, such as `too slow`, only does so if the row above it has no count. A summary, such as
  `total | 40` or `p99: 18ms`, is ignored unless it has a bar, but `> max` and `p99+` aren't
  summaries.
- `5-10 min` just below a chart is a row with an empty bar, though it may be chat. The bounds stay
  true, but they widen, and the total is no longer exact.
- The report points out the nearest line below a chart if it has a count or a range and was taken
  for chat, or if it looks like a row but is set apart by a blank line. It does the same above a
  chart whose first row doesn't start at zero. Just below a row with no count, it also points out a
  line of up to three words, or words after a bar. None of this changes the exit code.
- Any sign after a range may be a bar of an unknown mark, which leaves its chart out even if it has
  counts. So `under 50ms 🎉` is reported as a chart left out.
- Two lines together that can't be read are also a chart left out if each ends with a range and a
  count, even with no unit, or has a bar before a number. Lines with no speaker aren't together if
  somebody's message parts them. In README.md's rule for such lines, `web2`, `v1.2`, `2nd`, `5%` and
  `12:01` aren't whole numbers, and the signs around `== Week 2 ==` aren't a bar.
- A list of `le=` buckets is a chart by itself, even where it touches another. A line of it needs a
  number after the label's own value, so `le=10` alone isn't one.

### Speakers
- Spaces at the ends of a speaker's name aren't part of it.
- A row with no speaker that meets the row above it is that speaker's, even past a blank line.
- After a row with no speaker, `<timeout> ## 2` is a row and not a speaker's line. So it is after a
  speaker's row, if the name is only words about speed.

### Headings, units and warnings
- A chart's heading is the paragraph above it. One that touches the chart above, and is set apart
  from the one below, is no heading of the lower one, unless it ends with a colon. A country is
  passed over here, so `10.0.0.1 (US)` has no words to start a paragraph with, and `Alpha: (US)`
  ends with a colon.
- A row's unit comes from the row, then the heading, then the other rows if they agree, and last
  from `--unit`. A heading gives one as in `(ms)`, `times in seconds` or `usecs : count`, but not as
  in `a few seconds`, `back in seconds` or `duration (s): 60`, nor in a sentence that's a question.
  If it gives two, the nearer is used, and the report points out the other.
- If a chart is read by `--unit`, the report also points out the nearest line above it, and the
  nearest in its own paragraph below it, that plainly names another unit, as `(s)` and `seconds` do.
  `Latency(s)`, `Alpha (US)` and `sec` are only noticed in its heading.
- A warning leaves a chart out if it's in the heading, the lines that touch the chart below or its
  scale's line. One further up is pointed out to the next chart in the file, whoever wrote it, and
  to its own speaker's next chart, unless it's in the footer or the scale's line of the chart
  before. `log scale` and the like only count if a row has no count.

### Bars and scales
- A bar stands for every count that is less than one mark away from it. One chart needn't round
  every row the same way, so at 10 for each mark, `#### 31` beside `### 39` is no disagreement.
- A disagreement doesn't discredit a stated scale, and rows with no count are still read by it. With
  no stated scale, bars are checked against the scale that most of the printed counts agree with.
  That one stands in for a missing count only if all agree.
- A scale has to start its phrase, or follow a word such as `each` or `with`. So `Alpha: # = 10` is
  one, but `build # = 10`, `two # = 10` and `at least 10 per #` aren't.
- A rough scale such as `# = about 12` may be off by half of its last digit. `roughly` or `approx`
  anywhere on its line makes it rough.
- A scale serves one chart. Between two, the layout gives it to the lower if its line ends with a
  colon that has no country after it, or else to the only one in its paragraph.
- If a chart is read by `--scale`, the report points out any line near it that seems to give a scale
  and wasn't used, because it can't be read or may be another chart's.

### The report and the options
- A percentile is the nearest rank: p90 is the time of the fastest request that at least 90% of the
  requests are no slower than. Nothing is interpolated.
- A percentile's bounds include both ends, so they hold whichever side of a boundary a tool put a
  request on. But `50-100ms` is slower than `<=50ms`, by `0 to 100 ms`, though both may have taken
  exactly 50 ms.
- The new histogram has at most 30 rows unless `-e` is given, and omits empty rows at its ends.
- A skipped chart doesn't give its server a place in the order, or count toward the 20 servers. A
  server that can't be compared does count, and a file with no chart is no server.
- Names are pooled wherever they came from, so `--server 'server 2=1'` puts chart 1 with an unnamed
  chart 2. A chart that's given two names is an error even if it's skipped.
- The numbers for `--skip` and `--server` may have spaces around them. A wrong number, or too many
  servers, exits with 2 even if no chart was found or the total is too large.
- The number for `--digits` may have zeros before it, but no sign, point or spaces. It may round an
  upper end up past the longest time that can be read, as to `10000000000 s`.
