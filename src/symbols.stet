// Tools and chat clients have many ways to draw the same thing. The readers only see one of each.

// Rewrites every kind of mark as "#", and typographic signs in ASCII.
pub fn simplify(line: Str) -> Text {
  var simple = ""
  for symbol in without_emphasis(line).chars {
    // What ends in "…" ends in just three dots, however many came before it.
    if symbol == '…' { simple.truncate(simple.trim_end_chars(".").size) }
    if stand_in(symbol) is some(text) { simple.add(text) } else { simple.push_char(symbol) }
  }

  simple
}

// Markdown puts as many stars before some text as after it. Those aren't marks.
fn without_emphasis(line: Str) -> Text {
  var plain = "", copied = 0, end = 0, opening = (0, 0)
  while line[end..].find('*') is some(offset) {
    start = end + offset
    end = line.skip(start, "*")
    is_after_gap = line.get(start - 1) is none | some(' ' | '\t' | '|' | '[' | '(')
    is_before_gap = line.get(end) is none | some(' ' | '\t' | '|' | ']' | ')')
    if not is_after_gap and end - start == opening.1 - opening.0 {
      plain.add(line[copied..opening.0])
      plain.add(line[opening.1..start])
      copied = end
      opening = (0, 0)
    } else if is_after_gap and not is_before_gap and end - start <= 3 {
      opening = (start, end)
    }
  }

  plain + line[copied..]
}

fn stand_in(symbol: Char) -> Str? {
  match symbol {
    // A partly filled block counts as a whole mark, which is the same as rounding up.
    '*' | '@' | '■' | '∎' | '▇' | '▓' | '█'..='▏' => "#"
    '\t' | '`' | '\u{a0}' | '\u{2002}'..='\u{200a}' | '\u{202f}' | '░' | '·' => " "
    '\u{200b}' | '\u{feff}' => ""
    '–' | '—' | '−' => "-"
    '│' | '┃' | '┤' | '║' => "|"
    'µ' | 'μ' => "micro"
    '≤' => "<="
    '≥' => ">="
    '→' => "->"
    '≈' => "~"
    '…' => "..."
    '∞' => "inf"
    else => none
  }
}

expect simplify("≤ 5\u{a0}µs │██▌ 3") == "<= 5 micros |### 3"
expect simplify("né") == "né"
expect simplify("**each * = 10**, *really*") == "each # = 10, really"
expect simplify("0-1ms |**| 5 (1%)**") == "0-1ms |##| 5 (1%)##"
