// Cuts up the text between charts, into the footer of the one above and the heading of the one
// below.
import ./blocks { Block }
import ./initials { without_initials }
import ./kinds { classify }
import ./lines { Line }
import ./words { has_letter }

// The lines between two charts, or before the first or after the last. They begin with the footer
// and end with the heading, and either may be empty.
pub data Gap { lines: [Line], footer: [Line], heading: [Line] }

// Each block lies between the gap at its own position and the next one.
pub fn find_gaps(lines: [Line], blocks: [Block]) -> List<Gap> {
  List.filled_by(blocks.size + 1, at => {
    between = lines[(blocks.get(at - 1)?.end else 0)..(blocks.get(at)?.start else lines.size)]
    is_last = at == blocks.size
    footer = if at == 0 { between[..0] } else { footer_of(between, is_last) }
    heading = if is_last { between[..0] } else { heading_of(between[footer.size..]) }
    Gap { lines: between, footer, heading }
  })
}

// The lines up to the first blank one.
pub fn first_paragraph(lines: [Line]) -> [Line] {
  lines[..lines.find_where(line => line.kind is :blank) else lines.size]
}

// The footer is the rest of the chart's own paragraph, unless that leads into the next chart.
fn footer_of(below: [Line], is_last: Bool) -> [Line] {
  paragraph = first_paragraph(below)
  leads_on = if paragraph.size == below.size {
    not is_last
  } else {
    paragraph.last() is some(line) and introduces(line.text)
  }

  if leads_on { [] } else { paragraph }
}

// The heading starts with the last paragraph of prose.
pub fn heading_of(above: [Line]) -> [Line] {
  prose = above.find_last_where(line => has_prose(line)) else return above
  above[(above[..prose].find_last_where(line => line.kind is :blank) else 0)..]
}

// "10.0.0.1 (US)" has no more prose than "10.0.0.1" has. The line's own kind can't say so, because
// it goes by the line as written, where a country does decide what's a row or a scale.
fn has_prose(line: Line) -> Bool {
  text = without_initials(line.text)
  has_letter(text)
    and if text == line.text { line.kind is :prose } else { classify(text) is :prose }
}

// Whether the line leads into what's below it, so that its unit does too. It has to be simplified
// first.
pub fn introduces(line: Str) -> Bool { ends_with_colon(without_initials(line)) }

// A scale goes by this alone. It has no bearing on a chart's unit, so a country isn't passed over.
pub fn ends_with_colon(line: Str) -> Bool { line.trim_end().ends_with(":") }
