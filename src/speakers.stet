// Splits a chat log by who is speaking, so that one person's remark doesn't cut another's chart in
// two. Its lines begin as in "[12:01] <ann> ".
import ./kinds { read_line }
import ./lines { Pasted }
import ./lookalikes { likeness }
import ./outlines { may_be_in_chart }
import ./paragraphs { introduces }
import ./quotes { ranges_past_quotes }
import ./ranges { rows_meet }
import ./rows { tally_in }
import ./symbols { simplify }
import ./words { digits, has_digit }

pub data Thread { speaker: Str?, lines: List<Pasted> }

// `text` is what follows the name, or the whole `line` if it has none.
data Said { line: Pasted, speaker: Str?, text: Str }

// A line with no name may be the rest of one that was wrapped, so it goes with the line above it,
// until that speaker's turn ends.
pub fn split_threads(message: Str) -> List<Thread> {
  log = read_log(message)
  var threads = List<Thread>(), positions = Map<Text, Size>(), speaker: Str? = none
  for at, said in log {
    speaker = said.speaker else speaker
    position = positions.get_or_insert(speaker else "", threads.size)
    if position == threads.size { threads.push(Thread { speaker, lines: [] }) }
    threads[position].lines.push(Pasted { number: said.line.number, text: said.text })
    if speaker is some(name) and ends_turn(name, log, at) { speaker = none }
  }

  threads
}

// Takes the name off each line that has one. Blank lines between a speaker's colon and their chart
// are dropped, so that they neither end the turn nor cut the chart off from its heading.
fn read_log(message: Str) -> List<Said> {
  var log = List<Said>(), awaited: Str? = none
  for at, text in message.lines() {
    var said = split_speaker(Pasted { number: at + 1, text })
    if is_row_label(said, log) { said = without_speaker(said.line) }
    if awaited is some(name) and said.text.is_blank() and said.may_be_from(name) { continue }
    awaited = awaited_after(said, awaited)
    log.push(said)
  }

  log
}

fn Said.may_be_from(self, name: Str) -> Bool { (@speaker else name) == name }

fn Said.is_blank(self) -> Bool { @line.text.is_blank() }

// A speaker's chart is awaited from their colon until it begins, or until another line has a name.
fn awaited_after(said: Said, awaited: Str?) -> Str? {
  if said.speaker is not none {
    return if introduces(simplify(said.text)) { said.speaker } else { none }
  }

  if awaited is none or may_be_in_chart(read_line(0, said.text)) { none } else { awaited }
}

// A blank line ends a turn, unless it's between rows that meet. Of several, the first decides.
fn ends_turn(speaker: Str, log: [Said], at: Int) -> Bool {
  log[at].is_blank() and not log[at - 1].is_blank() and not goes_on(speaker, log[..at], log[at..])
}

// Whether the first text `below` is the speaker's, and is a row that meets the last line `above`.
fn goes_on(speaker: Str, above: [Said], below: [Said]) -> Bool {
  // Here "<timeout>" is a name even where it's a row's label, since that row has no range to meet.
  next = split_speaker((below.first_where(said => not said.is_blank()) else return false).line)
  if not next.may_be_from(speaker) { return false }
  (upper, lower) = ranges_past_quotes(above[above.size - 1].text, next.text) else return false
  rows_meet(upper, lower, may_fall: () => not ends_rising(above))
}

// The chart hasn't been found yet, so the last two lines have to show which way its times go.
fn ends_rising(log: [Said]) -> Bool {
  earlier = log[..log.size - 1].last_where(said => not said.is_blank()) else return false
  ranges_past_quotes(earlier.text, log[log.size - 1].text) is some((upper, lower))
    and upper.leads_to(lower)
}

// After a row that has no speaker, "<timeout> ## 2" is one more row. So it is after any row, if
// the name is only words about speed.
fn is_row_label(said: Said, above: [Said]) -> Bool {
  name = said.speaker else return false
  previous = above.last_where(other => not other.is_blank()) else return false
  tally_in(simplify(said.text)) is not none
    and (previous.speaker is none or likeness(name) == :label)
    and read_line(0, previous.text).kind is :row(_)
    and read_line(0, said.text).kind is not :legend(_)
}

const stamp_characters = ascii_set("0123456789:-.TZ+ ")

fn without_speaker(line: Pasted) -> Said { Said { line, speaker: none, text: line.text } }

fn split_speaker(line: Pasted) -> Said {
  unnamed = without_speaker(line)
  rest = without_timestamp(line.text.trim_start()).strip_prefix("<") else return unnamed
  (written, some(text)) = rest.cut('>') else return unnamed

  // A channel operator's name has a sign in front. In "<10ms ->" there's no name at all.
  name = written.trim_start_chars(rank_signs).trim_end()
  first = name.get(0) else return unnamed
  if digits.has(first) or first == '=' or is_markup(name) { return unnamed }
  Said { line, speaker: name, text }
}

const rank_signs = ascii_set(" ~&@%+")

const markup_endings: List<Str> = [" -", " =", "--", "==", " /"]

// These words end at the ">" of an arrow or a tag, as in "<.5ms ## -> 20" and `<a href="x">`.
fn is_markup(words: Str) -> Bool {
  words.has(' ') and (words.contains(`="`) or markup_endings.any(ending => words.ends_with(ending)))
}

fn without_timestamp(line: Str) -> Str {
  var rest = line.trim_prefix("[").trim_start_chars(stamp_characters)
  if has_digit(line[..line.size - rest.size]) {
    rest = without_half_day(rest).trim_start_chars(stamp_characters)
  }

  rest.trim_prefix("]").trim_start_chars(blanks)
}

const half_days: List<Str> = ["AM", "PM", "am", "pm"]

// Many clients put a space that doesn't break before "PM".
fn without_half_day(text: Str) -> Str {
  rest = text.trim_prefix("\u{a0}").trim_prefix("\u{202f}")
  if half_days.any(half => rest.starts_with(half)) { rest[2..] } else { text }
}

const blanks = ascii_set(" \t")
