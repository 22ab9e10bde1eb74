// Reads a scale out of a line such as "each # = 10 requests" or "2.5 per mark".
import scan
import ./bars { Rate, Scale }
import ./numbers { Number, letters, read_number }
import ./rows { count_words }
import ./times { unit_named }

// A word is in lower case, and may also be one sign.
type Token = word(Text) | number(Number) | marks(Size)

const mark_names: List<Str> = ["hash", "mark", "star", "block"]
const determiners: List<Str> = ["each", "every", "one", "a"]
const verbs: List<Str> = ["is", "represents", "means", "equals", "stands"]
const fillers: List<Str> = ["for", "worth", "a", "count", "of", "about", "roughly", "around", "~"]
const hedges: List<Str> = ["about", "roughly", "around", "~"]
const openings: List<Str> = ["(", "[", ":", ",", ";", "scale", "each", "every"]
const endings: List<Str> = [")", "]", ",", ";", ":", ".", "(", "|"]

// The line has to be simplified first. Returns none unless it gives just one scale.
pub fn read_legend(line: Str) -> Scale? {
  tokens = tokenize(line)
  var scales = List<Scale>()
  for at in 0..tokens.size {
    found = mark_is_amount(tokens, at) else amount_per_mark(tokens, at) else bare_scale(tokens, at)
    if found is some(scale) { scales.push(scale) }
  }

  first = try scales.first()
  if scales.all(scale => scale == first) { first } else { none }
}

fn tokenize(line: Str) -> List<Token> {
  var tokens = List<Token>(), scanner = scan.new(line)
  loop {
    scanner.skip_while(ignored)
    word = scanner.eat_while(letters)
    if not word.is_empty() {
      tokens.push(:word(word.lower_ascii()))
    } else if scanner.peek() == '#' {
      tokens.push(:marks(scanner.eat_while("#").size))
    } else if read_number(edit scanner) is some(number) {
      tokens.push(:number(number))
    } else {
      sign = scanner.next() else return tokens
      tokens.push(:word("{sign}"))
    }
  }
}

const ignored = ascii_set(" '\"")

fn is_one_of(tokens: [Token], at: Int, words: [Str]) -> Bool {
  tokens.get(at) is some(:word(word)) and words.has(word)
}

fn is_number(tokens: [Token], at: Int) -> Bool { tokens.get(at) is some(:number(_)) }

fn marks_at(tokens: [Token], at: Int) -> Int? {
  if tokens.get(at) is some(:marks(marks)) { return marks }
  if is_one_of(tokens, at, mark_names) { 1 } else { none }
}

// "# = 10", "5 # = 100" or "each hash represents a count of 10"
fn mark_is_amount(tokens: [Token], at: Int) -> Scale? {
  var marks = try marks_at(tokens, at)
  if tokens.get(at - 1) is some(:number(number)) {
    // In "server 2 # = 10" the number may or may not count marks.
    if at > 1 and not is_one_of(tokens, at - 2, openings) { return none }
    marks = try number.times(marks)
  }

  is_introduced = is_one_of(tokens, at - 1, determiners) or is_number(tokens, at - 1)
  has_verb = is_introduced and is_one_of(tokens, at + 1, verbs)
  if not has_verb and not is_one_of(tokens, at + 1, ["=", "~"]) { return none }

  var amount = at + 2
  while is_one_of(tokens, amount, fillers) { amount += 1 }
  closed_amount(tokens, amount, marks)
}

// "10 requests per #"
fn amount_per_mark(tokens: [Token], at: Int) -> Scale? {
  if is_number(tokens, at - 1)
      or (is_number(tokens, at - 2) and is_one_of(tokens, at - 1, joiners)) {
    return none
  }

  (scale, next) = try read_amount(tokens, at, 1)
  if is_one_of(tokens, next, ["per", "/"]) and marks_at(tokens, next + 1) == 1 {
    scale
  } else {
    none
  }
}

const joiners: List<Str> = ["-", "to", "or", ","]

// "scale: 10", but not "log scale: 10"
fn bare_scale(tokens: [Token], at: Int) -> Scale? {
  if not is_one_of(tokens, at, ["scale"]) or not is_one_of(tokens, at + 1, [":", "="]) {
    return none
  }

  if tokens.get(at - 1) is some(:word(_)) and not is_one_of(tokens, at - 1, openings) {
    return none
  }

  closed_amount(tokens, at + 2, 1)
}

// An amount that ends its phrase, unlike those in "2%", "5 ms", "5-10" or "10 requests/s".
fn closed_amount(tokens: [Token], at: Int, marks: Int) -> Scale? {
  (scale, next) = try read_amount(tokens, at, marks)
  is_last = next == tokens.size
  goes_on = is_number(tokens, next - 1) and is_number(tokens, next + 1)  // As in "1,5" or "1:10".
  if is_last or (is_one_of(tokens, next, endings) and not goes_on) { scale } else { none }
}

// Reads "10", "2k" or "10 requests". Returns the scale and the position after it.
fn read_amount(tokens: [Token], at: Int, marks: Int) -> (Scale, Int)? {
  some(:number(number)) = tokens.get(at) else return none
  var next = at + 1, multiplier = 1
  if is_one_of(tokens, next, ["k"]) {
    multiplier = 1000
    next += 1
  }

  if tokens.get(next) is some(:word(word)) and names_requests(word) { next += 1 }

  (try scale_of(number, multiplier, marks, is_one_of(tokens, at - 1, hedges)), next)
}

fn names_requests(word: Str) -> Bool {
  is_plural = word.ends_with("s") and word is not "hundreds" | "thousands" | "millions"
  count_words.has(word) or (is_plural and unit_named(word) is none)
}

// A rough scale may be off by half of its last digit.
fn scale_of(number: Number, multiplier: Int, marks: Int, is_rough: Bool) -> Scale? {
  halves = try (try number.digits.to_int()).checked_mul(2)
  per = try (try 10.checked_pow(number.places)).checked_mul(try marks.checked_mul(2))
  if halves == 0 or per == 0 { return none }

  slack = if is_rough { 1 } else { 0 }
  Scale {
    low: lowest_terms(try (halves - slack).checked_mul(multiplier), per),
    high: lowest_terms(try (halves + slack).checked_mul(multiplier), per),
  }
}

fn lowest_terms(requests: Int, marks: Int) -> Rate {
  common = requests.gcd(marks)
  Rate { requests: requests / common, marks: marks / common }
}
