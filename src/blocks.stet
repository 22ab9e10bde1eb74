// Finds the stretches of a message that are each one chart.
import ./lines { Line }
import ./ranges { Range }
import ./times { Time, Unit }

// The lines at the positions `start..end`.
pub data Block { start: Size, end: Size } where start < end

pub fn find_blocks(lines: [Line]) -> List<Block> {
  join_runs(lines, find_runs(lines))
    .filter(block => block.end - block.start > 1 or lines[block.start].stands_alone())
    .flat_map(block => split_at_restarts(lines, block))
}

fn find_runs(lines: [Line]) -> List<Block> {
  var runs = List<Block>()
  for at, line in lines {
    if line.kind is :blank | :ruled | :legend(_) | :prose { continue }
    if edit runs.last() is some(run) and run.end == at {
      if line.kind is not :label or not lines[at - 1].has_count() { run.end = at + 1 }
    } else if line.kind is not :stray | :label {
      runs.push(Block { start: at, end: at + 1 })
    }
  }

  runs
}

fn join_runs(lines: [Line], runs: [Block]) -> List<Block> {
  var joined = List<Block>()
  for at, run in runs {
    if runs.get(at - 1) is some(above)
        and (are_spaced_rows(lines, above, run) or are_ruled_rows(lines, above, run)) {
      joined[joined.size - 1].end = run.end
    } else {
      joined.push(run)
    }
  }

  joined
}

// Some mail programs put a blank line after every line.
fn are_spaced_rows(lines: [Line], above: Block, below: Block) -> Bool {
  below.end - above.start == 3 and lines[above.end].kind is :blank
}

// A ruled line is inside a chart if the times go on past it.
fn are_ruled_rows(lines: [Line], above: Block, below: Block) -> Bool {
  :row(last) = lines[above.end - 1].kind else return false
  :row(next) = lines[below.start].kind else return false
  end = last.range.high else return false
  lines[above.end..below.start].all(line => line.kind is :ruled)
    and not starts_before(next.range, end, last.range.unit())
}

// Two charts with nothing between them show where the times start again. If that would leave a row
// by itself, it's more likely one chart in some other order.
fn split_at_restarts(lines: [Line], block: Block) -> List<Block> {
  var pieces = List<Block>(), start = block.start, rows = 0, previous: Range? = none
  for at in block.start..block.end {
    if lines[at].kind is :blank | :ruled { continue }
    :row(row) = lines[at].kind else return [block]
    if previous is some(above) and starts_again(above, row.range) {
      if rows < 2 { return [block] }
      pieces.push(Block { start, end: at })
      start = at
      rows = 0
    }

    previous = row.range
    rows += 1
  }

  if rows < 2 { [block] } else { pieces + [Block { start, end: block.end }] }
}

fn starts_again(above: Range, below: Range) -> Bool {
  above.low is some(start) and starts_before(below, start, above.unit())
}

// `unit` is that of the range that `time` is from. The heading's isn't known yet, so if only one of
// the two ranges has a unit, only a zero can tell. If neither has, any will do.
fn starts_before(range: Range, time: Time, unit: Unit?) -> Bool {
  limit = time.nanos(unit else Unit.ms) else return false
  low = range.low else return limit > 0
  start = low.nanos(range.unit() else Unit.ms) else return false
  start < limit and (start == 0 or (unit is none) == (range.unit() is none))
}
