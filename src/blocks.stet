// Finds the stretches of a message that are each one chart.
import ./lines { Line, Transcript }
import ./lookalikes { stands_alone }
import ./ranges { Range, rows_meet }
import ./times { Time, Unit }

// The lines at the positions `start..end`.
pub data Block { start: Size, end: Size } where start < end

pub fn find_blocks(transcript: Transcript) -> List<Block> {
  lines = transcript.lines

  // Rows that meet are joined first, so that the later rules see the same charts with or without a
  // blank line there. Only whole pieces show whether a chart has its slowest row first.
  rising = join_where(find_runs(transcript), (above, below) => {
    is_blank_between(lines, above, below) and meet_rising(lines, above, below)
  })

  pieces = join_where(rising, (above, below) => {
    is_blank_between(lines, above, below) and meet(lines, above, below)
  })

  join_where(pieces, (above, below) => {
    are_spaced_rows(transcript, above, below) or are_ruled_rows(transcript, above, below)
  })
    .filter(block => block.end - block.start > 1 or stands_alone(lines[block.start]))
    .flat_map(block => split_at_restarts(lines, block))
}

// The nearest of the `earlier` blocks that has a range, if `block` goes on from it.
pub fn continued_block(lines: [Line], earlier: [Block], block: Block) -> Block? {
  if lines[block.start].range() is none { return none }
  above = try earlier.last_where(other => last_range(lines, other) is not none)
  if meet(lines, above, block) { above } else { none }
}

fn last_range(lines: [Line], block: Block) -> Range? {
  (try lines[block.start..block.end].last_where(line => line.range() is not none)).range()
}

// Whether the line that ends `above` meets the first of `below`, with the times going up.
fn meet_rising(lines: [Line], above: Block, below: Block) -> Bool {
  last = lines[above.end - 1].range() else return false
  lines[below.start].range() is some(next) and last.leads_to(next)
}

// Whether the last range in `above` meets the first row of `below`, either way.
fn meet(lines: [Line], above: Block, below: Block) -> Bool {
  last = last_range(lines, above) else return false
  next = lines[below.start].range() else return false
  rows_meet(last, next, may_fall: () => not rises(lines, above) and not rises(lines, below))
}

fn rises(lines: [Line], block: Block) -> Bool {
  ranges = lines[block.start..block.end].filter_map(line => line.range())
  ranges.size.any_below(at => at > 0 and starts_again(ranges[at], ranges[at - 1]))
}

fn find_runs(transcript: Transcript) -> List<Block> {
  lines = transcript.lines
  var runs = List<Block>()
  for at, line in lines {
    if line.kind is :blank | :ruled | :legend(_) | :prose { continue }

    // A list of buckets is a chart by itself, even where it touches another.
    if edit runs.last() is some(run)
        and run.end == at
        and not transcript.is_interrupted(at - 1, at)
        and (line.kind is :bucket_entry) == (lines[at - 1].kind is :bucket_entry) {
      if line.kind is not :label or not lines[at - 1].has_count() { run.end = at + 1 }
    } else if line.kind is not :stray | :label {
      runs.push(Block { start: at, end: at + 1 })
    }
  }

  runs
}

fn join_where(blocks: [Block], are_one: fn(Block, Block) -> Bool) -> List<Block> {
  var joined = List<Block>()
  for at, block in blocks {
    if blocks.get(at - 1) is some(above) and are_one(above, block) {
      joined[joined.size - 1].end = block.end
    } else {
      joined.push(block)
    }
  }

  joined
}

fn is_blank_between(lines: [Line], above: Block, below: Block) -> Bool {
  lines[above.end..below.start].all(line => line.kind is :blank)
}

// Some mail programs put a blank line after every line.
fn are_spaced_rows(transcript: Transcript, above: Block, below: Block) -> Bool {
  lines = transcript.lines
  both = lines[above.start..below.end]
  below.start == above.end + 1
    and lines[above.end].kind is :blank
    and not transcript.is_interrupted(above.end - 1, below.start)
    and not (both.size - 1).any_below(
      at => both[at].kind is not :blank and both[at + 1].kind is not :blank
    )
}

// A ruled line is inside a chart if the times go on past it. With a blank line or a message too,
// they must meet.
fn are_ruled_rows(transcript: Transcript, above: Block, below: Block) -> Bool {
  lines = transcript.lines
  :row(last) = lines[above.end - 1].kind else return false
  :row(next) = lines[below.start].kind else return false
  end = last.range.high else return false
  gap = lines[above.end..below.start]
  if gap.all(line => line.kind is :ruled)
      and not transcript.is_interrupted(above.end - 1, below.start) {
    return not starts_before(next.range, end, last.range.unit())
  }

  gap.all(line => line.kind is :ruled | :blank) and last.range.leads_to(next.range)
}

// Two charts with nothing between them show where the times start again. If that would leave a row
// by itself, it's more likely one chart in some other order.
fn split_at_restarts(lines: [Line], block: Block) -> List<Block> {
  var pieces = List<Block>(), start = block.start, rows = 0, previous: Range? = none
  for at in block.start..block.end {
    if lines[at].kind is :blank | :ruled { continue }
    :row(row) = lines[at].kind else return [block]
    if previous is some(above) and starts_again(above, row.range) {
      if rows < 2 { return [block] }
      pieces.push(Block { start, end: at })
      start = at
      rows = 0
    }

    previous = row.range
    rows += 1
  }

  if rows < 2 { [block] } else { pieces + [Block { start, end: block.end }] }
}

fn starts_again(above: Range, below: Range) -> Bool {
  above.low is some(start) and starts_before(below, start, above.unit())
}

// `unit` is that of the range that `time` is from. The heading's isn't known yet, so if only one of
// the two ranges has a unit, only a zero can tell. If neither has, any will do.
fn starts_before(range: Range, time: Time, unit: Unit?) -> Bool {
  limit = time.nanos(unit else Unit.ms) else return false
  low = range.low else return limit > 0
  start = low.nanos(range.unit() else Unit.ms) else return false
  start < limit and (start == 0 or (unit is none) == (range.unit() is none))
}
