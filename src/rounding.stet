// Rounds a range of times to a few significant digits. It only ever widens, since a bound that
// moved to the nearest round time might no longer be a bound.
import ./buckets { Nanos }

pub type Digits = Int where 1 <= it <= 9

// The longest times round up to more than an Int can hold.
pub data Rounded { low: u64, high: u64? }

// With no `digits`, the ends stay as they are.
pub fn round_outward(low: Nanos, high: Nanos?, digits: Digits?) -> Rounded {
  Rounded {
    low: u64(low).round_down(last_place(low, digits)),
    high: high.map(end => u64(end).round_up(last_place(end, digits))),
  }
}

// What the last digit that's kept is worth. The units that times are printed in are all powers of
// ten, so the digits are the same in each.
fn last_place(time: Nanos, digits: Digits?) -> u64 {
  kept = digits else return 1
  var place = 1
  while time / place >= 10.pow(kept) { place *= 10 }
  u64(place)
}
