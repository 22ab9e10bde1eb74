// Recognizes a line of a Prometheus histogram, such as `http_seconds_bucket{le="0.1"} 40`. Each
// counts all of the faster requests again.
import ./words { digits, ends_in_word }

const in_value = ascii_set("0123456789.+")

// Whether the line has the label "le=", and ends with a number that isn't the label's own value.
pub fn is_bucket_entry(text: Str) -> Bool {
  var rest = text
  loop {
    (before, some(after)) = rest.cut_text("le=") else return false
    is_in_name = ends_in_word(before) or before.ends_with("_")
    if not is_in_name { return ends_with_number(after.trim_start_chars(in_value)) }
    rest = after
  }
}

const in_number = ascii_set("0123456789.,eE")

// "4e6" and "4e+06" are numbers, but "web2" and "node2" aren't.
fn ends_with_number(text: Str) -> Bool {
  trimmed = text.trim_end()
  last = trimmed.bytes.last() else return false
  digits.has(last) and not (trimmed.trim_end_chars(in_number).bytes.last() else ' ').is_letter()
}
