// Decides which chart each stated scale belongs to. Some tools print it above and some below, so
// one that's between two charts may be either's. A chart never borrows another's scale.
import ./charts { Legend }
import ./lines { Line }
import ./paragraphs { Gap, ends_with_colon, first_paragraph }

// `disputed[i]` is a legend between charts i - 1 and i that the layout doesn't settle.
data Allotment { owned: List<List<Legend>>, disputed: List<Legend?> }

// Returns the legends of each chart, given the gaps around them. One that gets two different scales
// can't use either.
pub fn assign_legends(gaps: [Gap]) -> List<List<Legend>> {
  charts = gaps.size - 1
  if charts == 0 { return [] }

  var allotment = Allotment {
    owned: List.filled(charts, List<Legend>()),
    disputed: List.filled_by(charts, _ => none),
  }

  allotment.owned[0].extend(legends_in(gaps[0].lines))
  for below in 1..charts { allotment.share_gap(below, gaps[below].lines) }
  allotment.owned[charts - 1].extend(legends_in(gaps[charts].lines))

  allotment.settle()
  allotment.owned
}

fn legend_of(line: Line) -> Legend? {
  if line.kind is :legend(scale) { Legend { line: line.number, scale } } else { none }
}

fn legends_in(lines: [Line]) -> List<Legend> { lines.filter_map(line => legend_of(line)) }

// A legend goes with the chart that it introduces, or else the only one in its paragraph.
fn Allotment.share_gap(edit self, below: Int, gap: [Line]) {
  first_blank = first_paragraph(gap).size
  last_blank = gap.find_last_where(line => line.kind is :blank) else -1
  var unsettled = List<Legend>()
  for at, line in gap {
    legend = legend_of(line) else continue
    touches_above = at < first_blank
    touches_below = at > last_blank
    if ends_with_colon(line.text) or (touches_below and not touches_above) {
      @owned[below].push(legend)
    } else if touches_above and not touches_below {
      @owned[below - 1].push(legend)
    } else {
      unsettled.push(legend)
    }
  }

  if unsettled.size == 1 {
    @disputed[below] = unsettled[0]
  } else if unsettled.size > 1 {
    @owned[below - 1].push(unsettled[0])
    @owned[below].extend(unsettled[1..])
  }
}

// Gives a disputed legend to a chart that wants one, if the chart on its other side doesn't or has
// been served. It goes down and then up, so a chart that could take either of two gets both.
fn Allotment.settle(edit self) {
  // A chart that prints its counts may state a scale too, so it wants one like any other.
  wants = @owned.map(legends => legends.is_empty())
  var awards = List<(Int, Int)>(), is_served = false
  for chart in 0..wants.size {
    is_served = not wants[chart] or (is_served and @disputed[chart] is not none)
    if wants[chart] and is_served { awards.push((chart, chart)) }
  }

  is_served = false
  for chart in reverse 0..wants.size {
    is_served = not wants[chart] or (is_served and @disputed[chart + 1] is not none)
    if wants[chart] and is_served { awards.push((chart, chart + 1)) }
  }

  for (chart, gap) in awards {
    @owned[chart].push(@disputed[gap] else panic("it was disputed"))
  }
}
