// Splits a chat log by who is speaking, so that one person's remark doesn't cut another's chart in
// two. Its lines begin as in "[12:01] <ann> ".
import ./initials { introduces }
import ./kinds { read_line }
import ./lines { Pasted }
import ./lookalikes { likeness }
import ./outlines { may_be_in_chart }
import ./quotes { ranges_past_quotes }
import ./ranges { rows_meet }
import ./rows { tally_in }
import ./symbols { simplify }
import ./words { digits, has_digit }

pub data Thread { speaker: Str?, lines: List<Pasted> }

data Said { speaker: Str?, text: Str }

// A line with no name may be the rest of one that was wrapped, so it goes with the line above it,
// until there's a blank one. Blank lines between rows that meet don't count, and those between a
// speaker's colon and their chart are dropped.
pub fn split_threads(message: Str) -> List<Thread> {
  var threads = List<Thread>(), positions = Map<Text, Size>(), current: Str? = none
  var previous = Said { speaker: none, text: "" }, earlier: Str = "", awaits_chart = false
  lines = message.lines()
  for at, line in lines {
    var said = split_speaker(line)
    if is_row_label(said, previous) { said = Said { speaker: none, text: line } }
    if awaits_chart and said.text.is_blank() and (said.speaker else current) == current { continue }

    if said.speaker is not none {
      current = said.speaker
      awaits_chart = introduces(simplify(said.text))
    } else if awaits_chart {
      awaits_chart = not may_be_in_chart(read_line(0, line))
    }

    if not line.is_blank() {
      earlier = previous.text
      previous = said
    }

    position = positions.get_or_insert(current else "", threads.size)
    if position == threads.size { threads.push(Thread { speaker: current, lines: [] }) }
    threads[position].lines.push(Pasted { number: at + 1, text: said.text })
    if line.is_blank() and current is some(speaker) and not lines[at - 1].is_blank() {
      if not goes_on(speaker, earlier, previous.text, lines[at..]) { current = none }
    }
  }

  threads
}

// Whether the next text in `rest` is a row that meets the speaker's `last`, and doesn't turn back
// over the one before that.
fn goes_on(speaker: Str, earlier: Str, last: Str, rest: [Str]) -> Bool {
  next = split_speaker(rest.first_where(line => not line.is_blank()) else return false)
  if (next.speaker else speaker) != speaker { return false }
  (upper, lower) = ranges_past_quotes(last, next.text) else return false
  rows_meet(upper, lower, may_fall: () => not rises(earlier, last))
}

// The chart hasn't been found yet, so its last two lines have to show which way its times go.
fn rises(earlier: Str, last: Str) -> Bool {
  ranges_past_quotes(earlier, last) is some((upper, lower)) and upper.leads_to(lower)
}

// After a row that has no speaker, "<timeout> ## 2" is one more row. So it is after any row, if
// the name is only words about speed.
fn is_row_label(said: Said, previous: Said) -> Bool {
  name = said.speaker else return false
  tally_in(simplify(said.text)) is not none
    and (previous.speaker is none or likeness(name) == :label)
    and read_line(0, previous.text).kind is :row(_)
    and read_line(0, said.text).kind is not :legend(_)
}

const stamp_characters = ascii_set("0123456789:-.TZ+ ")

fn split_speaker(line: Str) -> Said {
  unnamed = Said { speaker: none, text: line }
  rest = without_timestamp(line.trim_start()).strip_prefix("<") else return unnamed
  (written, some(text)) = rest.cut('>') else return unnamed

  // A channel operator's name has a sign in front. In "<10ms ->" there's no name at all.
  name = written.trim_start_chars(rank_signs).trim_end()
  first = name.get(0) else return unnamed
  if digits.has(first) or first == '=' or is_markup(name) { return unnamed }
  Said { speaker: name, text }
}

const rank_signs = ascii_set(" ~&@%+")

const markup_endings: List<Str> = [" -", " =", "--", "==", " /"]

// These words end at the ">" of an arrow or a tag, as in "<.5ms ## -> 20" and `<a href="x">`.
fn is_markup(words: Str) -> Bool {
  words.has(' ') and (words.contains(`="`) or markup_endings.any(ending => words.ends_with(ending)))
}

fn without_timestamp(line: Str) -> Str {
  var rest = line.trim_prefix("[").trim_start_chars(stamp_characters)
  if has_digit(line[..line.size - rest.size]) {
    rest = without_half_day(rest).trim_start_chars(stamp_characters)
  }

  rest.trim_prefix("]").trim_start_chars(blanks)
}

const half_days: List<Str> = ["AM", "PM", "am", "pm"]

// Many clients put a space that doesn't break before "PM".
fn without_half_day(text: Str) -> Str {
  rest = text.trim_prefix("\u{a0}").trim_prefix("\u{202f}")
  if half_days.any(half => rest.starts_with(half)) { rest[2..] } else { text }
}

const blanks = ascii_set(" \t")
