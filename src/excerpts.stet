// Cuts each chart out of its thread, together with what the text around it says.
import ./blocks { Block, continued_block }
import ./caveats { Title, find_caveat, title_on }
import ./charts { Legend }
import ./headings { heading_unit }
import ./lines { Line, lacks_counts }
import ./ownership { assign_legends }
import ./paragraphs { Gap, find_gaps }
import ./problems { Problem }
import ./times { Unit }

pub data Excerpt {
  above: Gap,
  lines: [Line],
  below: Gap,
  unit: Unit?,  // the heading's
  legends: [Legend],
  may_continue: Int?,  // the first line of the chart above, if this one's rows go on from it
}

// One thread, cut up into its charts and the gaps around them. `legends` has each chart's own.
pub type Cuttings { lines: [Line], blocks: [Block], gaps: List<Gap>, legends: List<List<Legend>> }

pub fn cut_out(lines: [Line], blocks: [Block]) -> Cuttings {
  gaps = find_gaps(lines, blocks)
  legends = assign_legends(gaps)
  Cuttings { lines, blocks, gaps, legends }
}

pub fn Cuttings.excerpt(self, at: Int) -> Excerpt {
  block = @blocks[at]
  Excerpt {
    above: @gaps[at],
    lines: @lines[block.start..block.end],
    below: @gaps[at + 1],
    unit: heading_unit(@gaps[at].heading),
    legends: @legends[at],
    may_continue: continued_block(@lines, @blocks[..at], block)
      .map(upper => @lines[upper.start].number),
  }
}

// The lines of the scales that some chart was given.
pub fn Cuttings.owned_scales(self) -> Set<Int> { line_numbers(@legends.join([])) }

// The warnings that no chart above them has taken.
pub fn Cuttings.titles(self) -> List<Title> {
  var titles = List<Title>()
  for at, gap in @gaps { titles.append(titles_in(gap, @legends.get(at - 1) else [])) }
  titles
}

// Those in the footer of the chart above, or on the lines of its `legends`, are that chart's.
fn titles_in(gap: Gap, legends: [Legend]) -> List<Title> {
  scales = line_numbers(legends)
  gap.lines[gap.footer.size..]
    .filter_map(line => title_on(line))
    .filter(title => not scales.has(title.line))
}

fn line_numbers(legends: [Legend]) -> Set<Int> { Set.of(legends.map(legend => legend.line)) }

// The first warning in the lines that speak of the chart.
pub fn Excerpt.caveat(self) -> Problem? {
  needs_bars = lacks_counts(@lines)
  find_caveat(@above.heading, needs_bars)
    else find_caveat(@below.footer, needs_bars)
    else find_caveat(@scale_lines(), needs_bars)
}

fn Excerpt.scale_lines(self) -> List<Line> {
  numbers = line_numbers(@legends)
  @above.lines.filter(line => numbers.has(line.number))
    + @below.lines.filter(line => numbers.has(line.number))
}
