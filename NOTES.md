# Notes

## Open questions
SPEC.md leaves these open. Each says what the program does for now.

- **How was a bar rounded?** Tools differ and seldom say, so no rounding is assumed. A bar stands
  for every count that is less than one mark away from it.
- **Which percentile is meant?** The nearest rank: p90 is the time of the fastest request that at
  least 90% of the requests are no slower than. Nothing is interpolated.
- **Should one unreadable chart stop the rest?** No. It is left out whole, the report says so, and
  the command exits with 1.

## Rules that must always hold
1. The real median, and every other real percentile, is never outside the bounds that I'm shown.
2. A count that my chart prints is used as printed, whatever its bar looks like, and I'm told when
   the two disagree.
3. When every count is printed, the combined total is exactly their sum.
4. A bucket that straddles a new boundary is never shared out. Any number of its requests may be on
   either side.
5. A bar with no count stands for every count that could have drawn it.
6. A chart is never left out, or counted with a row missing, without my being told.
