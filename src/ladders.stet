// Reads a chart that gives only upper ends, as in "<10ms", "<50ms", "<100ms". Each row may start
// where the one above it ends, or may count all of the faster requests again.
import ./rows { Row }

// Gives each row its lower end if the chart can't be cumulative. If it can, the rows are left to
// overlap, and the chart is refused.
pub fn fill_lower_ends(rows: [Row]) -> List<Row> {
  rungs = rows.find_where(row => not is_rung(row)) else rows.size
  var filled = copy rows
  if not rungs.any_below(at => at > 0 and has_fewer(rows[at], rows[at - 1])) { return filled }

  for at in 1..rungs { filled[at].range.low = rows[at - 1].range.high }
  filled
}

fn is_rung(row: Row) -> Bool { row.range.low is none and row.range.high is not none }

// Printed counts outrank bars here too.
fn has_fewer(row: Row, above: Row) -> Bool {
  if row.count is none and above.count is none { return row.marks < above.marks }
  row.count?.times(1) is some(count) and above.count?.times(1) is some(before) and count < before
}
