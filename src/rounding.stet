// Rounds a range of times to a few significant digits. It only ever widens, since a bound that
// moved to the nearest round time might no longer be a bound.
//
// The units that times are printed in are all powers of ten, so the digits are the same in each.
import ./buckets { Nanos }

pub type Digits = Int where 1 <= it <= 9

// The longest times round up to more than an Int can hold.
pub data Rounded { low: u64, high: u64? }

// With no `digits`, the ends stay as they are.
pub fn round_outward(low: Nanos, high: Nanos?, digits: Digits?) -> Rounded {
  // No time that was in the range is lost from it, and it has an upper end just if it had one.
  claim result.low <= low and (result.high is none) == (high is none)
  claim if high is some(end) and result.high is some(shown) { end <= shown }

  // An end that already fits stays as it is.
  claim if fits(low, digits) { result.low == low }
  claim if high is some(end) and result.high is some(shown) and fits(end, digits) { shown == end }

  // Each end goes to a time that fits, and passes no other on the way.
  claim fits(result.low, digits)
  claim every time: u64 {
    if result.low < time <= low { not fits(time, digits) }
  }

  claim if high is some(end) and result.high is some(shown) {
    fits(shown, digits) and every time: u64 {
      if end <= time < shown { not fits(time, digits) }
    }
  }

  kept = digits else return Rounded { low: u64(low), high: high.map(end => u64(end)) }
  limit = u64(10.pow(kept))
  Rounded { low: round_down(u64(low), limit), high: high.map(end => round_up(u64(end), limit)) }
}

// Drops digits until what's left is below `limit`, and puts zeros in their place.
fn round_down(time: u64, limit: u64) -> u64 {
  require limit >= 10, limit % 10 == 0
  claim result <= time and is_round(result, limit)
  claim every other: u64 {
    if result < other <= time { not is_round(other, limit) }
  }

  if time < limit { time } else { 10 * round_down(time / 10, limit) }
}

fn round_up(time: u64, limit: u64) -> u64 {
  require limit >= 10, limit % 10 == 0
  claim result >= time and is_round(result, limit)
  claim every other: u64 {
    if time <= other < result { not is_round(other, limit) }
  }

  if time < limit { time } else { 10 * round_up(time.ceil_div(10), limit) }
}

spec fn fits(time: Int, digits: Digits?) -> Bool {
  if digits is some(kept) { is_round(time, 10.pow(kept)) } else { true }
}

// Whether the time is a number below `limit`, with any number of zeros after it.
spec fn is_round(time: Int, limit: Int) -> Bool {
  time < limit or (time > 0 and time % 10 == 0 and is_round(time / 10, limit))
}
