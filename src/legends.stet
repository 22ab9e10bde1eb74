// Reads a scale out of a line such as "each # = 10 requests" or "2.5 per mark".
import scan
import ./bars { Rate, Scale }
import ./numbers { Number, read_number }
import ./rows { count_words }
import ./times { unit_named }
import ./words { letters }

// A word is in lower case, and may also be one sign.
type Token = word(Text) | number(Number) | marks(Size)

// So many marks stand for `number` times `multiplier` requests.
data Stated { number: Number, multiplier: Int, marks: Int, is_hedged: Bool }

const mark_names: List<Str> = ["hash", "mark", "star", "block"]
const determiners: List<Str> = ["each", "every", "one", "a"]
const verbs: List<Str> = ["is", "represents", "means", "equals", "stands"]
const fillers: List<Str> = ["for", "worth", "a", "count", "of"]
const hedges: List<Str> = ["about", "around", "~"]
const line_hedges: List<Str> = ["approx", "approximately", "roughly"]  // wherever they are

const lead_ins: List<Str> = [
  "scale", "key", "legend", "with", "where", "here", "so", "at", "is", "of",
]

const openings: List<Str> = ["(", "[", ":", ",", ";", "scale", "each", "every"]
const endings: List<Str> = [")", "]", ",", ";", ":", ".", "(", "|"]

// The line has to be simplified first. Returns none unless it gives just one scale.
pub fn read_legend(line: Str) -> Scale? {
  tokens = tokenize(line)
  is_hedged = tokens.size.any_below(at => is_one_of(tokens, at, line_hedges))
  var scales = List<Scale>()
  for at in 0..tokens.size {
    found = mark_is_amount(tokens, at) else amount_per_mark(tokens, at) else bare_scale(tokens, at)
    if found is some(stated) and scale_of(stated, is_hedged or stated.is_hedged) is some(scale) {
      scales.push(scale)
    }
  }

  first = try scales.first()
  if scales.all(scale => scale == first) { first } else { none }
}

// Whether the line seems to say what a mark is worth, even if that can't be read.
pub fn speaks_of_scale(line: Str) -> Bool {
  tokens = tokenize(line)
  tokens.size.any_below(at => {
    is_defined = is_one_of(tokens, at + 1, verbs) or is_one_of(tokens, at + 1, ["=", "~", ":"])
    is_divisor = is_one_of(tokens, at - 1, ["per", "/"])
    is_one_of(tokens, at, ["scale"])
      or (marks_at(tokens, at) is not none and (is_defined or is_divisor))
  })
}

fn tokenize(line: Str) -> List<Token> {
  var tokens = List<Token>(), scanner = scan.new(line)
  loop {
    scanner.skip_while(ignored)
    word = scanner.eat_while(letters)
    if not word.is_empty() {
      tokens.push(:word(word.lower_ascii()))
    } else if scanner.peek() == '#' {
      marks = scanner.eat_while("#").size
      is_channel = scanner.peek_byte() is some(next) and next.is_letter()
      if not is_channel { tokens.push(:marks(marks)) }
    } else if read_number(edit scanner) is some(number) {
      tokens.push(:number(number))
    } else {
      sign = scanner.next() else return tokens
      is_point = sign == '.' and scanner.peek_byte() is some('0'..='9')  // ".5" isn't 5.
      tokens.push(:word(if is_point { "point" } else { "{sign}" }))
    }
  }
}

const ignored = ascii_set(" '\"")

fn is_one_of(tokens: [Token], at: Int, words: [Str]) -> Bool {
  tokens.get(at) is some(:word(word)) and words.has(word)
}

fn is_number(tokens: [Token], at: Int) -> Bool { tokens.get(at) is some(:number(_)) }

fn marks_at(tokens: [Token], at: Int) -> Int? {
  if tokens.get(at) is some(:marks(marks)) { return marks }
  if is_one_of(tokens, at, mark_names) { 1 } else { none }
}

// "# = 10", "5 # = 100" or "each hash represents a count of 10"
fn mark_is_amount(tokens: [Token], at: Int) -> Stated? {
  var marks = try marks_at(tokens, at)
  if not may_start_mark(tokens, at) { return none }
  if tokens.get(at - 1) is some(:number(number)) {
    // In "server 2 # = 10" the number may or may not count marks.
    if at > 1 and not is_one_of(tokens, at - 2, openings) { return none }
    marks = try number.times(marks)
  }

  is_introduced = is_one_of(tokens, at - 1, determiners) or is_number(tokens, at - 1)
  has_verb = is_introduced and is_one_of(tokens, at + 1, verbs)
  if not has_verb and not is_one_of(tokens, at + 1, ["=", "~"]) { return none }

  var amount = at + 2
  while is_one_of(tokens, amount, fillers) or is_hedge(tokens, amount) { amount += 1 }
  closed_amount(tokens, amount, marks)
}

// An unknown word may change what the mark means, as in "two # = 10" and "build # = 12".
fn may_start_mark(tokens: [Token], at: Int) -> Bool {
  some(:word(word)) = tokens.get(at - 1) else return true
  not letters.has(word[0]) or determiners.has(word) or lead_ins.has(word) or mark_names.has(word)
}

fn is_hedge(tokens: [Token], at: Int) -> Bool {
  is_one_of(tokens, at, hedges) or is_one_of(tokens, at, line_hedges)
}

// "10 requests per #"
fn amount_per_mark(tokens: [Token], at: Int) -> Stated? {
  (stated, next) = try read_amount(tokens, at, 1)
  is_per_mark = is_one_of(tokens, next, ["per", "/"]) and marks_at(tokens, next + 1) == 1
  if is_per_mark and may_start_amount(tokens, at) { stated } else { none }
}

// The number mustn't be the end of a longer amount, such as "1/2", "5-10" or "at least 12".
fn may_start_amount(tokens: [Token], at: Int) -> Bool {
  if at == 0 or is_one_of(tokens, at - 1, ["(", "[", ":", ";", ".", "|"]) { return true }
  if is_number(tokens, at - 2) or is_one_of(tokens, at - 2, ["<", ">"]) { return false }
  tokens[at - 1] is :marks(_)
    or is_one_of(tokens, at - 1, [",", "-", "="])
    or is_one_of(tokens, at - 1, lead_ins)
    or is_hedge(tokens, at - 1)
}

// "scale: 10", but not "log scale: 10"
fn bare_scale(tokens: [Token], at: Int) -> Stated? {
  if not is_one_of(tokens, at, ["scale"]) or not is_one_of(tokens, at + 1, [":", "="]) {
    return none
  }

  if tokens.get(at - 1) is some(:word(_)) and not is_one_of(tokens, at - 1, openings) {
    return none
  }

  closed_amount(tokens, at + 2, 1)
}

// An amount that ends its phrase, unlike those in "2%", "5 ms", "5-10" or "10 requests/s".
fn closed_amount(tokens: [Token], at: Int, marks: Int) -> Stated? {
  (stated, next) = try read_amount(tokens, at, marks)
  is_last = next == tokens.size
  goes_on = is_number(tokens, next - 1) and is_number(tokens, next + 1)  // As in "1,5" or "1:10".
  if is_last or (is_one_of(tokens, next, endings) and not goes_on) { stated } else { none }
}

// Reads "10", "2k" or "10 requests". Also returns the position after it.
fn read_amount(tokens: [Token], at: Int, marks: Int) -> (Stated, Int)? {
  some(:number(number)) = tokens.get(at) else return none
  var next = at + 1, multiplier = 1
  if is_one_of(tokens, next, ["k"]) {
    multiplier = 1000
    next += 1
  }

  if tokens.get(next) is some(:word(word)) and names_requests(word) { next += 1 }

  (Stated { number, multiplier, marks, is_hedged: is_hedge(tokens, at - 1) }, next)
}

const magnitudes: List<Str> = ["tens", "dozens", "hundreds", "thousands", "millions", "billions"]

fn names_requests(word: Str) -> Bool {
  is_plural = word.ends_with("s") and not magnitudes.has(word)
  count_words.has(word) or (is_plural and unit_named(word) is none)
}

// A rough scale may be off by half of its last digit.
fn scale_of(stated: Stated, is_rough: Bool) -> Scale? {
  Stated { number, multiplier, marks, .. } = stated
  halves = try (try number.digits.to_int()).checked_mul(2)
  per = try (try 10.checked_pow(number.places)).checked_mul(try marks.checked_mul(2))
  if halves == 0 or per == 0 { return none }

  slack = if is_rough { 1 } else { 0 }
  Scale {
    low: lowest_terms(try (halves - slack).checked_mul(multiplier), per),
    high: lowest_terms(try (halves + slack).checked_mul(multiplier), per),
  }
}

fn lowest_terms(requests: Int, marks: Int) -> Rate {
  common = requests.gcd(marks)
  Rate { requests: requests / common, marks: marks / common }
}
