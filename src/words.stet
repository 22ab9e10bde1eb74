// What every reader of text needs to know about letters, digits and words.
import scan { Scanner }
import unicode

pub const digits = ascii_set("0123456789")
pub const letters = ascii_set_where(c => c is 'a'..='z' | 'A'..='Z')

pub fn has_digit(text: Str) -> Bool { text.find_in(digits) is not none }

pub fn has_letter(text: Str) -> Bool { text.find_in(letters) is not none }

// Unlike `letters`, this knows every alphabet.
pub fn is_in_word(symbol: Char) -> Bool { unicode.is_letter(symbol) or symbol.is_digit() }

pub fn ends_in_word(text: Str) -> Bool { is_in_word(last_char(text) else ' ') }

pub fn last_char(text: Str) -> Char? { text.last_bytes(4).char_list().last() }

// Skips spaces and reads the first of the choices that comes next, in capitals or not. If none
// does, it reads nothing. A choice that ends with a letter has to end a word.
pub fn eat_any(edit scanner: Scanner, choices: [Str]) -> Bool {
  for choice in choices {
    var ahead = copy scanner
    ahead.skip_while(" ")
    if not eat_no_case(edit ahead, choice) { continue }
    if is_letter(choice.bytes.last()) and is_letter(ahead.peek_byte()) { continue }
    scanner = ahead
    return true
  }

  false
}

fn eat_no_case(edit scanner: Scanner, lower: Str) -> Bool {
  for wanted in lower.chars {
    found = scanner.next() else return false
    if found.lower_ascii() != wanted { return false }
  }

  true
}

fn is_letter(byte: u8?) -> Bool { byte is some(present) and present.is_letter() }
