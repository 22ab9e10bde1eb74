// The range of times that labels a row, in the forms that tools and people write it.
import scan { Scanner }
import ./times { Time, Unit, read_time, read_unit }
import ./words { eat_any }

// What the notation says about where the range ends.
pub type Ending =
  | unstated  // "0-9" may go on up to 10, which only the next row can show
  | sharp     // "[0, 10)" and "<10" stop at 10
  | stepped   // bcc's "4 -> 7" goes on up to 8

// With no `low` it starts at zero, and with no `high` it has no upper end.
pub data Range { low: Time?, high: Time?, ending: Ending = :unstated }

const dashes: List<Str> = ["--", "-", "...", "..", "~", "to"]
const infinities: List<Str> = ["+infinity", "infinity", "+inf", "inf", "..."]

// Reads a range, or reads nothing and returns none.
pub fn read_range(edit scanner: Scanner) -> Range? {
  var ahead = copy scanner
  range = try if eat_any(edit ahead, ["[", "("]) {
    read_bracketed(edit ahead)
  } else {
    read_bare(edit ahead)
  }

  scanner = ahead
  range
}

// The unit that's written on the range itself.
pub fn Range.unit(self) -> Unit? { @high?.unit else @low?.unit }

// Whether `next` starts where this range ends, as "20-30" does after "10-20" or "10-19". The
// heading isn't known yet, so a range with no unit may be in any.
pub fn Range.leads_to(self, next: Range) -> Bool {
  high = @high else return false
  low = next.low else return false
  low != @low and Unit.all.any(assumed => {
    unit = @unit() else assumed
    end = high.nanos(unit) else return false
    start = low.nanos(next.unit() else assumed) else return false
    start == end or (@ending != :sharp and high.step().nanos(unit) == start - end)
  })
}

// Whether a chart may go on from the row `upper` to the row `lower`. If the lower is the faster,
// the times may just be starting again, so `may_fall` says whether the chart can have its slowest
// first.
pub fn rows_meet(upper: Range, lower: Range, may_fall: fn() -> Bool) -> Bool {
  upper.leads_to(lower) or (lower.leads_to(upper) and may_fall())
}

fn read_bare(edit scanner: Scanner) -> Range? {
  if eat_any(edit scanner, ["<=", "up to"]) {
    return Range { low: none, high: try read_time(edit scanner) }
  }

  if eat_any(edit scanner, ["<", "under", "below", "less than"]) {
    return Range { low: none, high: try read_time(edit scanner), ending: :sharp }
  }

  if eat_any(edit scanner, [">=", ">", "over", "above", "more than"]) {
    return Range { low: try read_time(edit scanner), high: none }
  }

  low = try read_time(edit scanner)
  if eat_any(edit scanner, ["+", "or more", "and up", "and over", "and above"]) {
    return Range { low: with_trailing_unit(low, edit scanner), high: none }
  }

  is_arrow = eat_any(edit scanner, ["->"])
  if not is_arrow and not eat_any(edit scanner, dashes) { return none }
  if eat_any(edit scanner, infinities) {
    return Range { low: with_trailing_unit(low, edit scanner), high: none }
  }

  Range {
    low,
    high: try read_time(edit scanner),
    ending: if is_arrow { :stepped } else { :unstated },
  }
}

// Reads what follows the opening bracket of "[0, 10)", "(0-10] ms" or bpftrace's "[1]".
fn read_bracketed(edit scanner: Scanner) -> Range? {
  // In "[100,200)" the comma separates the ends, and in "[1,000, 2,000)" only one of them does.
  var ahead = copy scanner
  inside = ahead.eat_until_one_of(brackets)
  allows_commas = inside.contains(", ") or inside.contains("-")

  var range = Range { low: none, high: none }
  if not eat_any(edit scanner, ["-inf", "..."]) {
    range.low = try read_edge(edit scanner, allows_commas)
  }

  if eat_any(edit scanner, [","]) or eat_any(edit scanner, dashes) {
    if not eat_any(edit scanner, infinities) {
      range.high = try read_edge(edit scanner, allows_commas)
    }
  } else {
    range.high = try range.low
  }

  if eat_any(edit scanner, [")", "["]) {
    range.ending = :sharp
  } else if not eat_any(edit scanner, ["]"]) {
    return none
  }

  if range.unit() is none and read_unit(edit scanner) is some(unit) {
    if edit range.low is some(low) { low.unit = unit }
    if edit range.high is some(high) { high.unit = unit }
  }

  range
}

const brackets = ascii_set("()[]")

// bpftrace shortens its edges with powers of 1,024, as in "[512, 1K)".
fn read_edge(edit scanner: Scanner, allows_commas: Bool) -> Time? {
  var time = try read_time(edit scanner, allows_commas)
  if time.unit is none {
    if scanner.eat("K") {
      time.multiplier = 1 << 10
    } else if scanner.eat("M") {
      time.multiplier = 1 << 20
    } else if scanner.eat("G") {
      time.multiplier = 1 << 30
    }
  }

  time
}

// In "500+ ms" the unit comes late.
fn with_trailing_unit(time: Time, edit scanner: Scanner) -> Time {
  Time { ..time, unit: time.unit else read_unit(edit scanner) }
}
