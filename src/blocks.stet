// Finds the stretches of a message that are each one chart.
import ./lines { Line }
import ./times { Unit }

// The lines at the positions `start..end`.
pub data Block { start: Size, end: Size } where start < end

pub fn find_blocks(lines: [Line]) -> List<Block> {
  join_double_spaced(lines, find_runs(lines))
    .filter(block => block.end - block.start > 1 or lines[block.start].stands_alone())
    .flat_map(block => split_at_restarts(lines, block))
}

fn find_runs(lines: [Line]) -> List<Block> {
  var runs = List<Block>()
  for at, line in lines {
    if line.kind is :blank | :legend(_) | :prose { continue }
    if edit runs.last() is some(run) and run.end == at {
      if line.kind is not :label or not lines[at - 1].has_count() { run.end = at + 1 }
    } else if line.kind is not :stray | :label {
      runs.push(Block { start: at, end: at + 1 })
    }
  }

  runs
}

// Some mail programs put a blank line after every line.
fn join_double_spaced(lines: [Line], runs: [Block]) -> List<Block> {
  var joined = List<Block>()
  for at, run in runs {
    if at > 0 and are_spaced_rows(lines, runs[at - 1], run) {
      joined[joined.size - 1].end = run.end
    } else {
      joined.push(run)
    }
  }

  joined
}

fn are_spaced_rows(lines: [Line], above: Block, below: Block) -> Bool {
  below.end - above.start == 3 and lines[above.end].kind is :blank
}

// Two charts with nothing between them show where the times start again. If that would leave a row
// by itself, it's more likely one chart in some other order.
fn split_at_restarts(lines: [Line], block: Block) -> List<Block> {
  var pieces = List<Block>(), start = block.start, rows = 0, previous = 0
  for at in block.start..block.end {
    if lines[at].kind is :blank { continue }
    low = rough_low(lines[at]) else return [block]
    if low < previous {
      if rows < 2 { return [block] }
      pieces.push(Block { start, end: at })
      start = at
      rows = 0
    }

    previous = low
    rows += 1
  }

  if rows < 2 { [block] } else { pieces + [Block { start, end: block.end }] }
}

// Where a row starts. Any unit will do for those that have none, since this only orders them.
fn rough_low(line: Line) -> Int? {
  :row(row) = line.kind else return none
  low = row.range.low else return 0
  try low.nanos(row.range.unit() else Unit.ms)
}
