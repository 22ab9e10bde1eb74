// Tools and chat clients have many ways to draw the same thing. The readers only see one of each.

// Rewrites every kind of mark as "#", and typographic signs in ASCII.
pub fn simplify(line: Str) -> Text {
  var simple = ""
  for symbol in line.chars {
    if stand_in(symbol) is some(text) { simple.add(text) } else { simple.push_char(symbol) }
  }

  simple
}

fn stand_in(symbol: Char) -> Str? {
  match symbol {
    // A partly filled block counts as a whole mark, which is the same as rounding up.
    '*' | '@' | '■' | '∎' | '▇' | '▓' | '█'..='▏' => "#"
    '\t' | '`' | '\u{a0}' | '\u{2002}'..='\u{200a}' | '\u{202f}' | '░' | '·' => " "
    '\u{200b}' | '\u{feff}' => ""
    '–' | '—' | '−' => "-"
    '│' | '┃' | '┤' | '║' => "|"
    'µ' | 'μ' => "micro"
    '≤' => "<="
    '≥' => ">="
    '→' => "->"
    '≈' => "~"
    '…' => "..."
    '∞' => "inf"
    else => none
  }
}

expect simplify("≤ 5\u{a0}µs │██▌ 3") == "<= 5 micros |### 3"
expect simplify("né") == "né"
