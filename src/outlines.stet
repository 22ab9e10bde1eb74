// Recognizes the outline of a row in a line that can't be read, whatever else is on the line. Chat
// often has such an outline too, so it takes two of these lines together to make a chart.
import scan
import unicode
import ./figures { eat_strict_range, eat_word, read_strict_figure }
import ./lines { Line, Transcript }
import ./lookalikes { ends_like_row }
import ./prometheus { is_bucket_entry }
import ./rows { count_words }
import ./symbols { simplify }
import ./times { read_time }
import ./words { digits, has_digit, is_in_word, last_char }

type Outline =
  | bucket_entry     // "le=10 40"
  | row_ending       // "ann: 0-10 30" or "### 10"
  | number_and_bar   // "100 |==== 40"
  | range_and_count  // "40 requests in 100-200ms"

type Evidence =
  | missing
  | doubtful  // It may as well be the sign in "server 1 = 40".
  | sure

// Changes the kind of the lines that only make a chart together.
pub fn mark_outlined_charts(edit transcript: Transcript) {
  // A list of buckets comes first, so that no other outline takes in its lines.
  for at in find_together(transcript, :bucket_entry) { transcript.lines[at].kind = :bucket_entry }

  // The rest are all found before any is marked, so their order doesn't matter.
  others = Outline.all.filter(outline => outline != :bucket_entry)
  unreadable = others.flat_map(outline => find_together(transcript, outline))
  for at in unreadable { transcript.lines[at].kind = :broken_row }
}

// Whether it's like a row, or would be taken for one beside another such line.
pub fn may_be_in_chart(line: Line) -> Bool {
  match line.kind {
    :row(_) | :broken_row | :bucket_entry | :stray | :label => true
    :prose => Outline.all.any(outline => evidence_of(outline, line) == :sure)
    :blank | :ruled | :legend(_) => false
  }
}

// The positions of the lines that have the outline in runs of two or more. One that's sure vouches
// for the rest of its run.
fn find_together(transcript: Transcript, outline: Outline) -> List<Int> {
  evidence = transcript.lines.map(line => evidence_of(outline, line))
  var found = List<Int>(), start = 0
  for end in 1..=evidence.size {
    goes_on = end < evidence.size
      and evidence[end - 1] != :missing
      and evidence[end] != :missing
      and not transcript.is_interrupted(end - 1, end)
    if goes_on { continue }
    if end - start > 1 and evidence[start..end].has(:sure) {
      for at in start..end { found.push(at) }
    }

    start = end
  }

  found
}

fn evidence_of(outline: Outline, line: Line) -> Evidence {
  is_unread = line.kind is :broken_row | :stray | :label | :prose
  match outline {
    :bucket_entry => sure_if(line.kind is not :row(_) and is_bucket_entry(line.text))
    :row_ending => sure_if(has_row_ending(line))
    :number_and_bar => if is_unread { bar_after_number(line.written) } else { :missing }
    :range_and_count => sure_if(is_unread and has_range_and_count(line.text))
  }
}

fn sure_if(is_found: Bool) -> Evidence {
  if is_found { :sure } else { :missing }
}

fn has_row_ending(line: Line) -> Bool {
  if line.kind is not :prose | :stray or not has_digit(line.text) { return false }
  (line.kind is :stray and line.text.has('#')) or ends_like_row(line.text)
}

// As in "40 requests in 100-200ms". The line has to be simplified first.
fn has_range_and_count(line: Str) -> Bool {
  // Looking for a range at every word is slow, and most chat has fewer than two numbers.
  first = line.find_in(digits) else return false
  if not has_digit(line[line.skip(first, digits)..]) { return false }

  var scanner = scan.new(line), has_range = false, has_count = false
  while scanner.peek() is some(symbol) {
    if symbol != ' ' and eat_strict_range(edit scanner) {
      has_range = true
    } else if symbol.is_digit() {
      if read_strict_figure(edit scanner) == :count { has_count = true }
    } else if is_in_word(symbol) {
      _ = eat_word(edit scanner)
    } else {
      _ = scanner.next()
    }
  }

  has_range and has_count
}

// Looks for a number and then a bar, as in "100 |==== 40". It takes the line as it was written,
// since simplifying blanks some marks.
fn bar_after_number(written: Str) -> Evidence {
  if not has_digit(written) { return :missing }

  line = simplify(written.replace("░", "▒").replace("·", "•").replace("\u{fe0f}", "")).trim()
  var scanner = scan.new(line), has_number = false, has_word = false, found = Evidence.missing
  while scanner.peek() is some(symbol) {
    if symbol.is_digit() {
      _ = read_time(edit scanner)
      has_number = true
      continue
    }

    before = line[..scanner.offset()]
    is_word = is_in_word(symbol)
    run = scanner.eat_chars_while(next => if is_word { is_in_word(next) } else { next == symbol })

    // In "== Week 2 ==" the signs only set off a heading.
    is_frame = run.size > 1 and line.starts_with(run)
    match if has_number and not is_frame { judge(before, run, scanner.rest) } else { :missing } {
      :sure => return :sure
      :doubtful => found = :doubtful
      :missing => if is_word and not count_words.has(run.lower_ascii()) {
        has_word = true
        found = :missing  // In "1 - alpha" the sign only leads into the word.
      }
    }
  }

  if found == :doubtful and not has_word { :sure } else { found }
}

// `run` is a word, or one sign as many times as it's repeated.
fn judge(before: Str, run: Str, after: Str) -> Evidence {
  marks = run.trim_end_chars(digits).char_list()
  mark = marks[0]
  if mark == ' ' or marks.any(other => other != mark) { return :missing }

  // These are parts of words, as in "5xx", "C++" and "+Inf".
  previous = last_char(before) else ' '
  next = after.first_chars(1).char_list().first() else ' '
  if unicode.is_letter(previous) or unicode.is_letter(next) { return :missing }
  if unicode.is_letter(mark) and previous.is_digit() { return :missing }

  if marks.size >= sure_length(mark) { return :sure }
  if marks.size == 1 and is_never_a_bar_alone(mark) { return :missing }
  if previous == '|' { return :sure }
  if previous == ' ' and next == ' ' { :doubtful } else { :missing }
}

// Chat repeats its punctuation, as in "!!!" and "...".
fn sure_length(mark: Char) -> Int {
  if ".,:;!?'\"()[]\{}-_/|".chars.has(mark) { 4 } else { 2 }
}

fn is_never_a_bar_alone(mark: Char) -> Bool {
  ",:;()[]\{}|".chars.has(mark) or (unicode.is_letter(mark) and mark.lower_ascii() is not 'x' | 'o')
}
