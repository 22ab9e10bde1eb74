// Finds the unit that a chart's heading gives its times, as in "latency (ms)" or "@usecs:".
import ./initials { without_initials }
import ./lines { Line }
import ./mentions { mentions }
import ./times { Unit }

// The nearest line that gives a unit decides.
pub fn heading_unit(heading: [Line]) -> Unit? {
  for line in reverse heading {
    units = units_given(line)
    first = units.first() else continue
    return if units.all(unit => unit == first) { first } else { none }
  }

  none
}

// The units that the line gives as a heading would. Its country is taken out, and not just passed
// over, since it may stand between the words that give one, as in "Mine (US) in seconds".
pub fn units_given(line: Line) -> List<Unit> {
  mentions(without_initials(line.text))
    .filter(mention => mention.force == :given)
    .map(mention => mention.unit)
}

// Whether the line speaks of some other unit, even in passing. This and the next are for the
// report's notes, which take the line as written so that they can point out a country too.
pub fn mentions_other_unit(line: Line, unit: Unit) -> Bool {
  mentions(line.text).any(mention => mention.unit != unit and mention.force != :possible)
}

// Whether a word of the line may so much as stand for some other unit.
pub fn may_mean_other_unit(line: Line, unit: Unit) -> Bool {
  mentions(line.text).any(mention => mention.unit != unit)
}
