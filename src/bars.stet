// From the length of a bar to the counts that could have drawn it.
//
// A tool may round a bar down, up or to the nearest mark, so all that's known is that the count is
// less than one mark away from the bar.
import ./buckets { Count }

pub type Requests = Int where it >= 0

// So many requests for so many marks.
pub data Rate { requests: Requests, marks: Int } where marks > 0

// What one mark is worth, which may only be known to lie between two rates.
pub data Scale { low: Rate, high: Rate? }

// A row that has both a bar and a printed count.
pub data Sample { marks: Size, count: Requests }

// How a bar's length suits its count.
pub type Fit = agrees | too_long | too_short

pub type Uncountable = no_upper_bound | no_whole_count | too_large

pub fn Scale.exactly(rate: Rate) -> Scale { Scale { low: rate, high: rate } }

fn Rate.is_below(self, other: Rate) -> Bool {
  i128(@requests) * other.marks < i128(other.requests) * @marks
}

pub fn Scale.judge(self, sample: Sample) -> Fit {
  // At an exact scale, a bar disagrees just when no rounding of the count draws it.
  claim if @high == @low and @low.requests > 0 {
    (result == :agrees) == draws(sample.count, @low, sample.marks)
  }

  // At any scale, a bar that was drawn at a rate within it is never said to disagree.
  claim every rate: Rate {
    if @allows(rate) and draws(sample.count, rate, sample.marks) { result == :agrees }
  }

  if sample.count == 0 {
    return if sample.marks == 0 { :agrees } else { :too_long }
  }

  if i128(sample.count) * @low.marks <= i128(sample.marks - 1) * @low.requests { return :too_long }
  if @high is some(high)
      and i128(sample.count) * high.marks >= i128(sample.marks + 1) * high.requests {
    return :too_short
  }

  :agrees
}

pub fn Scale.possible_counts(self, marks: Size) -> Count {
  // A count that draws this bar, at any rate within the scale and however it's rounded, is never
  // ruled out.
  claim every rate: Rate, count: Requests {
    if @allows(rate) and draws(count, rate, marks) {
      if succeeds {
        result.least <= count <= result.most
      } else {
        never (fails Uncountable.no_whole_count)
      }
    }
  }

  prove every rate: Rate, count: Requests {
    if @allows(rate) and draws(count, rate, marks) { @is_near(count, marks) }
  }

  high = @high else fail Uncountable.no_upper_bound
  least = if marks == 0 { i128(0) } else { i128(marks - 1) * @low.requests / @low.marks + 1 }
  most = (i128(marks + 1) * high.requests - 1).floor_div(high.marks)
  if most < least { fail Uncountable.no_whole_count }
  if most > Int.max_value() { fail Uncountable.too_large }
  Count { least: Int(least), most: Int(most) }
}

// Whether rounding down or rounding up gives this many marks. Rounding to the nearest is one of
// those.
pub spec fn draws(count: Int, rate: Rate, marks: Int) -> Bool {
  rate.requests > 0
    and (marks == (count * rate.marks) / rate.requests
      or marks == (count * rate.marks + rate.requests - 1) / rate.requests)
}

// Whether a mark may be worth this rate.
pub spec fn Scale.allows(self, rate: Rate) -> Bool {
  is_at_most(@low, rate) and if @high is some(high) { is_at_most(rate, high) } else { true }
}

spec fn is_at_most(rate: Rate, limit: Rate) -> Bool {
  rate.requests * limit.marks <= limit.requests * rate.marks
}

// Whether the count is less than one mark from the bar, allowing for both ends of the scale.
spec fn Scale.is_near(self, count: Int, marks: Int) -> Bool {
  (marks == 0 or (count > 0 and count * @low.marks > (marks - 1) * @low.requests))
    and if @high is some(high) { count * high.marks < (marks + 1) * high.requests } else { true }
}

// A sample agrees with the rates that are strictly between these two.
fn Sample.lowest_rate(self) -> Rate { Rate { requests: @count, marks: @marks + 1 } }

fn Sample.highest_rate(self) -> Rate? {
  if @marks > 1 { Rate { requests: @count, marks: @marks - 1 } } else { none }
}

// Works out the scale of a chart that doesn't state one: the range of rates that the most samples
// agree with.
pub fn infer_scale(samples: [Sample]) -> Scale {
  // If the bars were all drawn at one rate, it's within the scale.
  claim every rate: Rate {
    if draws_all(samples, rate) { result.allows(rate) }
  }

  // A count of zero agrees with every rate or with none, so it tells nothing.
  telling = samples.filter(sample => sample.count > 0)
  var lows = telling.map(sample => sample.lowest_rate())
  var highs = telling.filter_map(sample => sample.highest_rate())
  prove every low in lows { is_floor(low, samples) }
  prove every high in highs { is_ceiling(high, samples) }
  lows.sort_with((a, b) => a.is_below(b))
  highs.sort_with((a, b) => a.is_below(b))

  var best = Scale { low: Rate { requests: 0, marks: 1 }, high: none }, best_votes = 0
  for index, low in lows {
    passed = highs.partition_point(high => not low.is_below(high))
    votes = index + 1 - passed
    if votes > best_votes {
      best = Scale { low, high: highs.get(passed) }
      best_votes = votes
    }
  }

  best
}

pub spec fn draws_all(samples: [Sample], rate: Rate) -> Bool {
  every sample in samples { draws(sample.count, rate, sample.marks) }
}

spec fn is_floor(low: Rate, samples: [Sample]) -> Bool {
  every rate: Rate {
    if draws_all(samples, rate) { is_at_most(low, rate) }
  }
}

spec fn is_ceiling(high: Rate, samples: [Sample]) -> Bool {
  every rate: Rate {
    if draws_all(samples, rate) { is_at_most(rate, high) }
  }
}
