// Reads every chart in a pasted message.
import ./blocks { Block, find_blocks }
import ./charts { Chart, Draft, Fallbacks, NumberedRow, read_chart }
import ./lines { Line, read_line }
import ./problems { Problem }

pub type Outcome = read(Chart) | left_out(Problem)

// `source` names the message, if there are several.
pub data Finding { source: Text?, first_line: Int, last_line: Int, outcome: Outcome }

pub fn Finding.chart(self) -> Chart? {
  if @outcome is :read(chart) { chart } else { none }
}

pub fn read_message(message: Str, source: Str?, fallbacks: Fallbacks) -> List<Finding> {
  var lines = List<Line>()
  for at, text in message.lines() { lines.push(read_line(at + 1, text)) }

  find_blocks(lines).map(block => Finding {
    source,
    first_line: lines[block.start].number,
    last_line: lines[block.end - 1].number,
    outcome: read_block(lines, block, fallbacks),
  })
}

// A chart is read whole or not at all, since the row that's missing may be the slowest.
fn read_block(lines: [Line], block: Block, fallbacks: Fallbacks) -> Outcome {
  var rows = List<NumberedRow>()
  for line in lines[block.start..block.end] {
    match line.kind {
      :row(row) => rows.push(NumberedRow { line: line.number, row })
      :blank => {}
      else => return :left_out(Problem { line: line.number, reason: :unreadable_row })
    }
  }

  chart = read_chart(Draft { rows }, fallbacks) catch problem { return :left_out(problem) }
  :read(chart)
}
