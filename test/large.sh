#!/bin/sh
# Runs far more through the built program than anyone would paste, in many charts and in one.
set -eu

awk 'BEGIN {
  for (chart = 0; chart < 20000; chart++) {
    width = chart % 97 + 1
    print "server " chart
    for (row = 0; row < 10; row++) print row * width "-" (row + 1) * width "ms ### 30"
  }
}' > many
"$PROGRAM" many > out
grep -qxF 'Combined: exactly 6,000,000 requests from 20,000 charts' out

awk 'BEGIN { for (row = 0; row < 200000; row++) print row "-" row + 1 "ms ### 30" }' > tall
"$PROGRAM" tall > out
grep -qxF 'Combined: exactly 6,000,000 requests from 1 chart' out
grep -qx 'median  *at least 99.999 s  *at most 100 s' out

# Every chart has the same rows but its last, and is followed by a quotation of its last three.
awk 'BEGIN {
  for (chart = 1; chart <= 20000; chart++) {
    print "server " chart
    for (row = 0; row < 6; row++) print row "-" row + 1 "ms " (row < 5 ? 30 : chart)
    print "ann wrote:"
    for (row = 3; row < 6; row++) print "> " row "-" row + 1 "ms " (row < 5 ? 30 : chart)
  }
}' > quoted
"$PROGRAM" quoted > out
[ "$(grep -c 'This repeats part' out)" = 20000 ]
grep -qxF '  This repeats part of chart 39999. Both are counted.' out

# Twenty servers take turns, each slower than the last. The first chart is skipped.
awk 'BEGIN {
  for (chart = 0; chart < 20000; chart++) {
    server = chart % 20
    print "<s" server "> here is another"
    for (row = server * 10; row < server * 10 + 10; row++) {
      print "<s" server "> " row * 100 "-" (row + 1) * 100 "ms ### 30"
    }
  }
}' > turns
"$PROGRAM" --compare --skip 1 turns > out
grep -qxF 'Combined: exactly 5,999,700 requests from 19,999 charts, with 1 skipped' out
[ "$(grep -c 'is slower than' out)" = 950 ]
grep -qxF 'median: s19 is slower than s0 by 18.9 s to 19.1 s' out

"$PROGRAM" --compare --skip 1 --digits 2 turns > out
[ "$(grep -c 'is slower than' out)" = 950 ]
grep -qxF 'median: s19 is slower than s0 by 18 s to 20 s' out

# Each post has a blank line after its colon, a list with stars, and two lines that can't be read.
awk 'BEGIN {
  for (post = 0; post < 20000; post++) {
    print "[1:30 PM] <Server No " post % 20 "> Is it slow? Latency(us):\n"
    for (row = 0; row < 5; row++) print "* " row "-" row + 1 " ### 30"
    print "and from before\n100 |==== 40\n200 |== 20"
  }
}' > posts
code=0
"$PROGRAM" posts > out 2> err || code=$?
[ "$code" = 1 ]
grep -qxF 'Combined: exactly 3,000,000 requests from only 20000 of 40000 charts' out
[ "$(grep -c 'from Server No 7): 150 requests as printed, in rows from 0 to 5 us' out)" = 1000 ]

# A range may begin at each bracket of this line.
awk 'BEGIN { for (at = 0; at < 300000; at++) printf "(1"; print "\n\n0-1ms 3" }' > brackets
"$PROGRAM" brackets > out
grep -qxF 'Combined: exactly 3 requests from 1 chart' out

# Every chart's heading has a country, and the first has a great many.
awk 'BEGIN {
  for (at = 0; at < 100000; at++) printf "Alpha (US) "
  for (chart = 0; chart < 20000; chart++) print "Mine [HR] in seconds\n0-1 30\n1-2 10\n"
}' > countries
"$PROGRAM" countries > out
[ "$(grep -c '40 requests as printed, in rows from 0 to 2 s' out)" = 20000 ]
