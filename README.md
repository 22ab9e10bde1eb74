# histmerge

histmerge is for people who compare their servers' response times by pasting text histograms into a
chat or an email. It finds the charts in a pasted message, and combines them even though their
buckets differ. It then prints a new histogram, with lower and upper bounds on the median and other
percentiles.

**The arithmetic is proved, but reading the text is only tested.** If the charts were drawn to scale
and read correctly, the real percentiles of those that were combined are within the bounds. A chart
that's missed or misread can make the bounds and verdicts wrong with no warning, so check the
report's list of charts against the message.
[What's proved](#whats-proved) and [What's only tested](#whats-only-tested) have the details.

## Combining charts
The program reads the files that you name, or else standard input. Here is examples/message.txt:

    Alpha, last night. Response time (ms)
      0 -  50 | ######################## 482
     50 - 100 | ########### 217
    100 - 250 | ######### 61
    250 - 500 | # 14

    And beta, where each # = 20 requests:
    <25ms      ##########
    25-100ms   ###############
    100-200ms  ####
    200ms-1s   #

From the top of the project, build the program and run it on that message:

    stet build
    tmp/main examples/message.txt

It prints this report:

    Chart 1 (lines 2-5): 774 requests as printed, in rows from 0 to 500 ms
      line 4 disagrees: a bar of 9 marks is too long for 61 by the scale of the chart's other rows. The count is used.
    Chart 2 (lines 8-11): 524 to 676 requests by the scale on line 7, in rows from 0 to 1 s

    Combined: 1,298 to 1,450 requests from 2 charts

          0 to 25 ms    181 to 701  |#######????????????????????
     25 ms to 100 ms  498 to 1,018  |####################????????????????????
    100 ms to 200 ms     61 to 160  |###????
    200 ms to 500 ms     14 to 114  |#????
       500 ms to 1 s       0 to 39  |??
    Each # is 26 requests, rounded up. A ? is the same, for requests that may be in that row.

    median   at least 0       at most 100 ms
    p90      at least 50 ms   at most 200 ms
    p95      at least 100 ms  at most 250 ms
    p99      at least 200 ms  at most 1 s
    slowest  at least 250 ms  at most 1 s

A chart that can't be read is left out whole, with the reason, and the rest are still combined.

A bucket that straddles a boundary may have all of its requests on either side, so it adds to the
upper count of each row that it touches, and to the lower count of none. That's why the rows' counts
needn't add up to the total.

## Options and exit codes
| Option | What it does |
|-|-|
| `-p 50,99.9` | Bounds these percentiles |
| `-e 100ms,500ms` | Puts the new histogram's boundaries there. It doesn't change the percentiles |
| `--scale 20` | Gives the requests for each mark, for charts that can't be counted otherwise |
| `--unit ms` | Gives the unit, for charts that name none |
| `--compare` | Also bounds each server by itself, and says which is surely slower |
| `--server alpha=1,3` | Names those charts' server, and turns on `--compare`. It may be repeated |
| `--skip 3,5` | Sets those charts aside, even if `--server` names them. It may be repeated |
| `--digits 2` | Rounds percentiles and gaps outward to that many significant digits, from 1 to 9 |

The program exits with 0 if every chart was combined or skipped, even with disagreements, and with 1
if one was left out, none was found in some file or the total is too large. A wrong option or an
unreadable file gives 2, and lost output 3. It's a wrong option to give a number that no chart has,
to give a chart two names, to skip every chart, or to compare more than 20 servers.

A skipped chart keeps its number and is listed as `SKIPPED`, but is in no total, histogram,
percentile or server. The others are read just as before, with the same scales and units.

## Comparing servers
Here is examples/log.txt, in which two people paste their charts:

    <ann> 0-50ms 50
    <ann> 50-100ms 10
    <bob> each # = 10
    <bob> 0-100ms #
    <bob> 100-400ms ##########
    <ann> and from the evening
    <ann> 0-25ms 35
    <ann> 25-500ms 5

`tmp/main --compare -p 50,99 examples/log.txt` prints the usual report, and then this:

    By server:
    ann (charts 1, 3): 100 requests
      median  at least 0      at most 50 ms
      p99     at least 50 ms  at most 500 ms
    bob (chart 2): 92 to 128 requests
      median  at least 100 ms  at most 400 ms
      p99     at least 100 ms  at most 400 ms

    median: bob is slower than ann by 50 ms to 400 ms
    p99: can't tell

**Verdicts concern only the pasted requests.** They don't say that a server is slower in general, at
another time or under the same load, and one request is enough to get one. They never change the
exit code.

- A chart's server is the name that `--server` gives it, else its speaker, else its file if you name
  several, else `server N`, with the chart's number. Charts with exactly the same name are pooled.
  Check the lists of charts, since a chart that someone quotes is theirs, and each piece of an
  unnamed chart that words have cut up is a server of its own.
- A server isn't compared if one of its charts was left out, until you skip that chart, or if none
  of its requests is certain.
- A is slower than B when A's lower bound is at or above B's upper bound. The gap runs from A's
  lower bound minus B's upper to A's upper minus B's lower. `can't tell` doesn't mean that they're
  equally fast.

## Rounding
`--digits N` rounds the times in every percentile table and in the verdicts. **Lower ends go down
and upper ends go up,** so that they're still bounds. With `--digits 2`:

| In full | Rounded |
|-|-|
| `at least 16.384 ms  at most 32.768 ms` | `at least 16 ms  at most 33 ms` |
| `at least 65.536 ms  at most 131.072 ms` | `at least 65 ms  at most 140 ms` |
| `by 917.504 ms to 2.031616 s` | `by 910 ms to 2.1 s` |

Who is slower, and the gap, are worked out from the full times. So a server may be called slower
than another though their rounded bounds overlap. The list of charts, the histogram, counts and the
percentiles' names aren't rounded.

## What's proved
The proofs are about the arithmetic on the charts that were found. They don't cover reading the text
or printing the report, and they don't rule out a crash. Where they speak of the real requests, they
suppose that:
- Each row's range, count and bar were read correctly, and so was any scale that's stated or given.
- In a chart with a missing count, every bar is whole, and is its count at one linear scale, rounded
  up or down.
- A range includes its start and not its end, however it's written. So a request in `<=50ms` is
  taken to be faster than one in `50-100ms`.

**Counting a chart**
- A chart is counted with all of its rows, or left out whole. A printed count is used as printed.
- A chart that prints every count is never left out for lack of a scale or for the length of a bar.
- A bar with no count stands for every count that could have drawn it. That's so whether the scale
  is stated, worked out from the other rows or given by `--scale`.
- At an exact scale, a row is listed as disagreeing just when its count doesn't round to its bar. At
  a rough or worked-out scale, it's only proved that a correctly drawn chart has no row listed.

**Combining charts**
- Every chart is combined once, counted as left out, or skipped.
- Skipping sets aside just the charts with those numbers, and leaves the others as they were read.
- If every row has a printed count, the total is exactly their sum.
- Wherever the requests fell inside their rows, the real total, each real percentile and the real
  count of each new row are within their bounds. This covers only the charts that were combined.
- Every percentile that you ask for is there, unless no request is certain.
- A percentile's lower bound comes from one fastest case, and its upper bound from one slowest case,
  with no margin added. That no narrower bounds would do is only tested.
- A straddling bucket is never shared out, and every time that a request may have taken is in one
  of the new rows.

**Comparing servers**
- Every chart that isn't skipped has a server. A server's bounds come from all such charts with its
  name, once each, and from no others.
- A server isn't compared if one of those charts was left out, or if none of its requests is
  certain. Otherwise it is.
- Wherever the requests fell inside their rows, a server that's called slower really was at that
  percentile, by an amount within the gap.

**Rounding a range of times**
- The rounded range holds every time that the full one did. It never gains or loses an upper end.
- Each end moves outward to the nearest time that fits in the digits. One that already fits stays as
  it is, and so does every end without `--digits`.
- Verdicts are worked out from the full times, whatever the digits.

## What's only tested
Tests check each of these, but nothing proves them:
- Reading the text: finding the charts and their rows, and each row's range, unit, bar and digits,
  and finding a chart's scale, including how far off a rough one may be.
- Working out which times each row covers, and that its count stays with those times.
- That a chart which can be read isn't left out, and that none is lost or doubled when the charts of
  several files or speakers are gathered.
- Telling rows and headings from chat, and noticing that a chart is cumulative or logarithmic. These
  are guesses, and their limits are under [What it reads](#what-it-reads) and in NOTES.md.
- The rules for where the text can't settle it, and their notes. That includes whose a chart is,
  noticing a bar that's cut short, that a plain blank line between rows that meet changes nothing,
  and that printing counts never moves a scale.
- That a wrong bar is noticed at a rough or worked-out scale.
- That a bar's counts are no wider than an exact scale allows.
- Which name a chart gets, the order of servers and verdicts, that every pair of servers which can
  be told apart gets a verdict, and that a gap is no wider than their bounds need.
- Reading `--server` and `--skip`, that charts are only skipped once they've all been read, and that
  a note on a repeat never names a skipped chart.
- That a comparison is refused for more than 20 servers, and not for fewer.
- Reading `--digits`, and that it rounds the percentile tables and the gaps and nothing else.
- Where the new boundaries go, printing the report, and the exit codes.

Two tests draw charts from known times, at exact, rough, worked-out and given scales, with all, some
or none of their counts. They check the printed total, rows and percentiles against those times.
Another jumbles rows with chat, and checks that each is counted once or reported. One more draws
charts for three servers, some left out or skipped, and checks the comparison against each server's
own report and its real times. Another checks a rounded report against the full one, line by line.
Others draw speakers' posts, charts that can't be read, sentences, units, cut bars and lists, and
headings with and without a country.

## What's checked at run time
Arithmetic never wraps, and a total that's too large is refused. A million rows take up to 20
seconds on a busy machine, and about 1 GB. `--compare` takes up to twice as long.

## What it reads
These are the usual forms. The places where reading goes wrong are listed under
[Where the text can't settle it](#where-the-text-cant-settle-it),
[Rows that can be taken for chat in silence](#rows-that-can-be-taken-for-chat-in-silence) and
[Known misreadings](#known-misreadings).

- **Ranges:** `10-20ms`, `500ms to 1s`, `[10, 20)`, `4 -> 7`, `<10ms`, `>= 1s`, `500+`. These cover
  the usual layouts of bcc, bpftrace and vegeta. The unit may be in the heading, as in
  `latency (ms)`.
- **Bars** of `#`, `*`, `@` or block characters, before or after the range.
- **Counts:** `52`, `(1,200)`, `[52]`, `n=52`. Percentages are ignored.
- **Scales,** above or below the chart: `each # = 10`, `5 # = 100`, `10 requests per #`,
  `scale: 10`.
- **Surroundings:** chat, code fences, tables, quoted replies and IRC logs (`[12:01] <ann> `).

A chart that's found is left out, with the line and the reason, if its ranges overlap or its heading
has one of the warnings below. So it is if it has rounded counts such as `1.2k`, has a bar that's
cut short, labels rows with one time and not a range (as hey does), has bars of another mark, or has
a row that can't be read, such as `timed out | 2`. A line beside a chart that could as well be chat,
such as `no reply 2`, isn't counted, and the report points it out. NOTES.md has the finer rules.

## Where the text can't settle it
Each of these goes by one simple rule. Past its limit, the bounds can be wrong with no warning.

- **A speaker's name.** It's the words between `<` and `>` at the start of a line, spaces included.
  A time may come first, with or without `AM`, `PM`, `am` or `pm`. A line with no name goes with the
  line above it, until there's a blank one. *Limit:* a name isn't noticed after anything else, such
  as `[Mon 12:01]`, or if it begins with a digit or `=`, or is written like `<a href="x">`, `<br />`
  or an arrow. Nor is it on a line such as `<bob>` or `<bob> 2` that follows a row with no name. The
  chart then goes to the speaker before. Any other tag, such as `<pre>`, is taken for a speaker.
- **A blank line after a speaker's words.** If a line with a speaker's name ends with a colon, blank
  lines change nothing until their chart begins or another line has a name. The chart keeps its
  speaker, unit and scale. *Limit:* the next chart is theirs, even if somebody else pasted it with
  no name. Without the colon, or past a line that looks like a row, a blank line cuts the chart off
  from the speaker and their words, with no note of their unit or scale.
- **A chart in pieces.** Blank lines don't end a chart between rows of one speaker that meet, as
  `20-30` meets `10-20` or `10-19`. If words come between them, they're two charts, and the lower
  gets the note `This may be the rest of chart 1.` A faster row only goes on from a slower one if
  neither piece has its times going up. Rows with no speaker are only joined across somebody's
  message if they meet. *Limit:* rows that don't meet, because an empty row was omitted or they're
  written `<10`, `<50`, are two charts unless every row is double-spaced. There's no note, and the
  lower has no heading. Two charts that happen to meet are one, and for this a range with no unit
  may be in any.
- **A unit in a heading.** In round or square brackets it counts with or without a space before it,
  as in `Latency(us)`, `Latency (MS)` and `Time (SEC)`. The exceptions are `(s)` joined to a word,
  which may be a plural, and the capitals below. If a chart is read by `--unit`, each line of its
  heading with another unit that wasn't taken, as in `Latency(s)`, `Alpha (US)`, `sec | count` or
  `Response time, minutes`, is pointed out. *Limit:* `Latency in us east` is in microseconds and
  `@h:` is in hours. There's no note for a number's own unit, as in `last 5 min`, or for `s`, `m`,
  `h`, `us`, `min` or `second` among other words, as in `for us`. Sizes, as under `@bytes:`, are
  read as times.
- **A country after a name.** A word of one or two capitals in round or square brackets gives no
  unit, except for `MS`. So under `Alpha (US)` or `Count (M)`, a chart gets its unit as if the word
  weren't there, or is left out for having none. *Limit:* `LATENCY (US)` needs `--unit us`. A
  heading that's mistaken for a row, as `Fast | count` and `> 42` are, may not be when it has a
  country, and then its chart is read differently.
- **A warning.** The warnings are `cumulative`, `running total`, `CDF`, `log scale`, `log-scale`,
  `logarithmic`, `in thousands`, `in millions`, `(thousands`, `(millions` and `x1000`. One doesn't
  count if its own sentence is a question, or if `not`, `not a`, `non` or a word ending in `n't`
  comes just before it. A sentence ends at `.`, `!` or `?`, unless a small letter or a digit is
  joined on, as in `a.org`. *Limit:* other wordings, such as `Cum.` and `×1000`, are missed. So are
  the warnings in `Cumulative, can anyone compare?` and `not cumulative then, but cumulative now`,
  which are each one sentence. `e.g.` ends a sentence, so a question that has it may leave a chart
  out.
- **A title further up.** A line such as `Cumulative` only leaves out the chart that it heads. If
  another paragraph comes between them, the chart is counted and the line is pointed out. *Limit:*
  the search stops at the chart before, so one title over several charts only reaches the first.
- **A scale between two charts.** It goes by the layout, and never by which chart prints its counts.
  Failing that, it goes to the only one that has no other scale, or else to neither. *Limit:* names
  aren't read, so `Beta, each # = 20` is Alpha's if it touches only Alpha's chart, or if only Beta's
  has another scale.
- **Bullets.** If every row begins with one star and a space, and has a count or another bar, the
  stars are bullets, as dashes are. *Limit:* so they are in a chart with counts whose bars come
  first and are all one star long, and those bars aren't checked. If one row has no star, or has
  only its range after it, every star is a mark.
- **A bar that's cut short.** If a bar with no count ends in `…` or exactly three dots, the chart is
  left out. But if another row's bar, even an empty one, ends in some other number of dots, they're
  all padding. *Limit:* a bar is read as whole if it was cut in a padded chart or with any other
  number of dots, or none. So is a cut bar that has a count, which can spoil a scale that's worked
  out from it. A chart that's only padded with threes is left out.
- **Lines that can't be read.** Two or more lines together that aren't rows or scales are a chart if
  each has a number and then a bar of any mark, as `100 |==== 40` has. So they are if each has a
  range with its unit and another whole number, as `40 requests in 100-200ms` has. The chart is left
  out, with any rows that touch it. *Limit:* chat can fit, as two lines like
  `I see 10-20ms on server 2` do. Such a line may be missed if neither of its neighbors is of its
  kind, as when they're blank or have an empty bar. A bar of one mark, or of up to three such as `-`
  or `.`, has to come just after a `|`, or between spaces with no word after it. If all are like
  `server 1 = 40`, they're chat.
- **A Prometheus list.** Two or more lines together, each with the label `le=` and a number at its
  end, as in `le=10 40`, are a chart, which is left out as cumulative. *Limit:* one such line by
  itself is chat, and so is a list that's double-spaced or has anything after its numbers.
- **A quotation.** A chart whose rows all match, in range and count, a run of neighboring rows in an
  earlier counted chart gets the note `This repeats part of chart 1. Both are counted.` It names the
  earliest, and a whole repeat is called that instead. *Limit:* rows are compared as they were read.
  There's no note if the quotation skips a row, adds one, or is read differently without the rest,
  as when it loses its unit or its scale, or begins at `<50`.
- **Rows such as `0-9`, `20-29`.** If every upper end in a chart has 9 as its last digit, and no row
  starts just where another ends, each row goes on for one more unit of that digit, here to 10 and
  30. An end written with `<` or `)` stays where it is, but `<=` goes on. *Limit:* with any other
  last digit, as in `0-4`, `10-14` or `<10`, `20-29`, the rows end where they say, unless two are
  neighbors as `0-4` and `5-9` are, or they're written with `->`.

## Rows that can be taken for chat in silence
These are neither counted nor mentioned, and the exit code stays 0. If one was a row, the bounds
are wrong.

- A last row with no count and no `|`, such as `no reply` or `no reply ++++`, if the row above it
  has a count or if it has more than three words. A label about speed, like `too slow`, is noticed.
- A row of other words and a count, such as `no reply 2`, if a blank line or other text parts it
  from the chart, or if it's above a chart that starts at zero.
- A row with no bar that's labeled like a summary, such as `max | 2`.
- A row with no count and no bar that's only a range, such as `40-50ms`, if other text parts it from
  the chart.
- A row labeled like a speaker, such as `<no reply> ## 2`, after a line that has a name. Just after
  a row, a label about speed, like `<timed out>`, is noticed.
- These, if they're set apart from every chart. A file with nothing else is named.
  - A whole list or table of bare numbers, such as `10 40`, `| 100 | 200 | 40 |` or `> 10  50`, or
    one whose ranges have a hyphen that doesn't break (U+2011).
  - A line such as `le=10 40`, `100 |==== 40` or `40 requests in 100-200ms` that has no other of its
    kind next to it.
  - A sideways table, with its ranges on one line and its counts on the next, or a chart that's all
    on one line.

## Known misreadings
Unless it says otherwise, each of these can give wrong bounds with no warning and exit code 0.

**Rows and counts**
- A table of `<10ms`, `<50ms` and `<100ms` with a ruled line between its rows is read as a chart for
  each row. Counts of 50, 90 and 100 then add up to 240, though they may be cumulative. The
  heading's unit or warning only reaches the first row.
- Rows that are sorted by count or as text, such as `10-20`, `20-30`, `0-10` and `30-40`, become two
  charts where the times start again. The lower one loses the heading's unit and scale.
- In the rows `2s..  5` and `2s -  5`, which have no upper end, the count is taken for one. Each is
  read as 2 s to 5 s, with no count.
- A heading such as `Over 5 min, 60 requests:` is counted as a row of 60 very slow requests. A
  shell's job number, such as `[1] 23456`, is counted as a row too.
- A speaker's later answer, such as `<ann> 5-10 min`, is one more row of their chart if only other
  people spoke in between.
- Any column of whole numbers is taken for the counts, even under `% of requests` or `req/s`.
- A quoted blank line (`>`) beside a plain one leaves the chart out, even between rows that meet.
  That's reported, so it gives no wrong bounds.

**Bars and scales**
- A sliver `▏` is counted as a whole mark, even where it stands for an empty row or an axis. At 10
  for each mark, such an empty row gets 1 to 19 requests.
- Among bars of `#`, one that's drawn with `.`, `-` or `░` is taken to be empty.
- Chat such as `one block is 4096 bytes` is read as a scale of 4,096 requests for each mark.
- Of two scales joined by `and`, as in `each # = 100 and each * = 10`, the second is used for every
  mark.
- A scale in a row's remark, as in `0-10ms ####  <- each # = 100`, is ignored, and `--scale` is used
  in its place.
- `each # = 1.2k` is exactly 1,200, and `each # = about 100` only allows 99.5 to 100.5, though their
  writers may have rounded more than that.

**Units and warnings**
- In a chart of upper ends, a row with no unit may take that of the row above, and not the
  heading's. Under `Latency (ms)`, the second of `<50us`, `<100` and `<1000` ends at 100 us.
- One row's unit outranks `--unit`, so `100-200` beside `1-2s` is in seconds even with `--unit ms`.
- The tag `<pre>` is taken for a speaker, so it cuts a chart off from the unit and the scale above
  it. `--unit` and `--scale` then replace them.
- A footer with no blank line before the next chart is read as that chart's heading. So
  `(these counts are cumulative)` leaves out the lower chart while the upper is added up, and a
  footer's unit goes to the lower chart too.
- A warning after the last chart is missed if a blank line or another speaker's name comes before
  it.
- bpftrace's heading `@usecs[nginx]:` gives no unit, though `@usecs:` does. Without `--unit`, the
  chart is left out, and that's reported.

## Finding your way in the code
src/merge.stet does the whole job, and src/messages.stet reads one paste, in these steps:

1. speakers.stet splits it into a thread for each speaker, and quotes.stet takes off the quoting.
2. kinds.stet decides what each line is, and has blocks.stet find the charts.
3. excerpts.stet cuts out each chart with its heading, footer, unit and scale.
4. charts.stet counts its rows, and neighbors.stet finds the lines to point out.

A module's own tests are beside it. Those that read a whole paste or run the command are in
src/tests/, by subject, and src/merge.tests checks reports against known times. To check everything,
run `stet prove --thorough` and then `stet test --thorough --scripts`.
