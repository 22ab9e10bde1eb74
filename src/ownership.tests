import ./blocks { find_blocks }
import ./kinds { read_line }
import ./lines { Transcript }
import ./paragraphs { find_gaps }

// In the sketch, B is a chart of bars, C a chart with counts, a digit that scale, a dot a blank
// line and a colon a scale of 9 that introduces a chart. Returns each chart's scales.
fn owners(sketch: Str) -> Text {
  message = sketch.char_list().map(part => expand(part)).join("\n")
  lines = message.split('\n').map(text => read_line(0, text))
  assign_legends(find_gaps(lines, find_blocks(Transcript { lines, has_speaker: false })))
    .map(legends => "[{legends.map(legend => "{legend.scale.low.requests}").join("")}]")
    .join("")
}

fn expand(part: Char) -> Text {
  match part {
    'B' => "0-1ms ##\n1-2ms #"
    'C' => "0-1ms ## 4\n1-2ms # 2"
    '.' => ""
    ':' => "Mine, with # = 9:"
    else => "# = {part}"
  }
}

test owners {
  "1"       => ""
  "1.B"     => "[1]"
  "B.1"     => "[1]"
  "1B.B"    => "[1][]"
  "C1.B"    => "[1][]"
  "B.1C"    => "[][1]"
  "B:.B"    => "[][9]"
  "B12B"    => "[1][2]"
  "1B2B3B"  => "[1][2][3]"
  "B1B2B3"  => "[1][2][3]"
  "C1B"     => "[][]"
  "B1C"     => "[][]"
  "1C2B3C"  => "[1][2][3]"
  "B1B"     => "[][]"
  "C1B2C"   => "[][][]"
  "1C2B3C4" => "[1][23][4]"
}

type Part = bars | counts | scale | introduction | blank
type Sketch = List<Part> where it.size <= 9

test "printing a chart's counts never changes whose a scale is" (parts: Sketch) {
  sketch = List
    .filled_by(parts.size, at => match parts[at] {
      :bars => "B"
      :counts => "C"
      :scale => "{at + 1}"
      :introduction => ":"
      :blank => "."
    })
    .join("")

  expect owners(sketch) == owners(sketch.replace("C", "B"))
}
