// Why a chart has to be left out.

pub table Reason  | message: Str {
  unreadable_row  | "this looks like a row, but it can't be read"
  no_unit         | "the times have no unit (add one to the heading, or use --unit)"
  bad_time        | "a time is too long, or finer than a nanosecond"
  backward_range  | "the range ends before it starts"
  overlap         | "the range overlaps another row's, so the chart may be cumulative"
  cumulative      | "this says that the chart is cumulative"
  rounded_counts  | "this says that the counts are in thousands or millions"
  log_scale       | "this says that the bars are logarithmic, and some have no count"
  cut_short       | "the bar is cut short, and there's no count"
  no_scale        | "there's no count and no scale (add \"each # = N\", or use --scale)"
  no_bars         | "there's no count, and no row of the chart has a bar of marks"
  two_scales      | "there's no count, and the chart has two different scales"
  no_whole_count  | "at this scale, no whole number of requests draws this bar"
  count_too_large | "the count is too large"
}

pub data Problem { line: Int, reason: Reason }
