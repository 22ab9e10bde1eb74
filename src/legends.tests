import ./symbols { simplify }

fn scale_in(line: Str) -> Text {
  Scale { low, high } = read_legend(simplify(line)) else return "none"
  text = "{low.requests}/{low.marks}"
  if high is some(top) and top != low { "{text} to {top.requests}/{top.marks}" } else { text }
}

test scale_in {
  "#=10"                                       => "10/1"
  "Ann's server (each '#' is 1,000 requests):" => "1000/1"
  "# each ∎ represents a count of 7"           => "7/1"
  "Scale: 1 # = 2.5"                           => "5/2"
  "scale: 4 # = 100 logins"                    => "25/1"
  "##### = 100"                                => "20/1"
  "one hash stands for 2k requests."           => "2000/1"
  "20 requests per #"                          => "20/1"
  "20 req/*"                                   => "20/1"
  "**Scale**: 10"                              => "10/1"
  "**each # = 10**"                            => "10/1"
  "# ≈ 12"                                     => "23/2 to 25/2"
  "each # is about 0.5"                        => "9/20 to 11/20"
  "each # = 2%"                                => "none"
  "each # = 5 ms"                              => "none"
  "each # = 5-10"                              => "none"
  "each # = 1,5"                               => "none"
  "each # = 2 thousand"                        => "none"
  "each # = 10 req/s"                          => "none"
  "each # = 0"                                 => "none"
  "0 # = 5"                                    => "none"
  "# = 99999999999999999999"                   => "none"
  "5-10 per #"                                 => "none"
  "# = 10, * = 5"                              => "none"
  "server 2 # = 10"                            => "none"
  "my ticket # is 123"                         => "none"
  "**Total** = 500"                            => "none"
  "log scale: 10"                              => "none"
}

expect scale_in("1/2 request per #") == "none"
expect scale_in("every two # = 10") == "none"
expect scale_in("build # = 4521") == "none"
expect scale_in("approximately 12 requests per #") == "23/2 to 25/2"

// A line may be passed over, but if it's read, the rate that it means has to be within the scale.
fn is_read_safely(line: Str, requests: Int, marks: Int) -> Bool {
  Scale { low, high } = read_legend(simplify(line)) else return true
  top = high else panic("a stated scale has an upper end")
  low.requests * marks <= requests * low.marks and requests * top.marks <= top.requests * marks
}

test "however an amount is written, its real rate is never ruled out" {
  (amount, tenths) = each(
    ("1/2", 5),
    (".5", 5),
    ("0,5", 5),
    ("1e3", 10_000),
    ("10^3", 10_000),
    ("2 x 10", 200),
    ("2*10", 200),
    ("2×10", 200),
    ("1 500", 15_000),
    ("2 dozens", 240),
    ("between 10 and 20", 150),
    ("10~20", 150),
    ("at least 12", 200),
    ("at most 12", 50),
    ("<= 12", 50),
    ("> 12", 200),
    ("not 12", 50),
    ("approx. 12", 124),
    ("approximately 12", 116),
    ("12 (approx)", 124),
    ("12, roughly", 116),
  )

  line = each("each # = {amount}", "{amount} per #", "{amount} requests per #", "scale: {amount}")
  expect is_read_safely(each("", "Alpha, ", "server 2 (") + line, tenths, 10)
}

test "however a number of marks is written, the real rate is never ruled out" {
  (marks, halves) = each(("two", 4), ("every five", 10), ("half", 1), ("1/2", 1), (".5", 1))
  expect is_read_safely("{marks} {each("#", "mark")} = 10", 20, halves)
}

test "chat that uses # for something else gives no scale" {
  word = each("build", "ticket", "total", "run", "C")
  line = each("{word} # = 12", "{word}# = 12", "we get 30 {word}s per #ops", "30 per #{word}")
  expect scale_in(line) == "none"
}

test "a scale is read wherever its phrase starts" {
  lead = each("", "Alpha: ", "Alpha, ", "Mine. ", "server 2 (", "- ", "* ", "ms | ", "drawn with ")
  expect scale_in(lead + each("# = 10", "each hash mark = 10", "10 requests per #")) == "10/1"
}
