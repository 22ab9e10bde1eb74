import ./symbols { simplify }

fn scale_in(line: Str) -> Text {
  Scale { low, high } = read_legend(simplify(line)) else return "none"
  text = "{low.requests}/{low.marks}"
  if high is some(top) and top != low { "{text} to {top.requests}/{top.marks}" } else { text }
}

test scale_in {
  "#=10"                                       => "10/1"
  "Ann's server (each '#' is 1,000 requests):" => "1000/1"
  "# each ∎ represents a count of 7"           => "7/1"
  "Scale: 1 # = 2.5"                           => "5/2"
  "scale: 4 # = 100 logins"                    => "25/1"
  "##### = 100"                                => "20/1"
  "one hash stands for 2k requests."           => "2000/1"
  "20 requests per #"                          => "20/1"
  "20 req/*"                                   => "20/1"
  "**Scale**: 10"                              => "10/1"
  "**each # = 10**"                            => "10/1"
  "# ≈ 12"                                     => "23/2 to 25/2"
  "each # is about 0.5"                        => "9/20 to 11/20"
  "each # = 2%"                                => "none"
  "each # = 5 ms"                              => "none"
  "each # = 5-10"                              => "none"
  "each # = 1,5"                               => "none"
  "each # = 2 thousand"                        => "none"
  "each # = 10 req/s"                          => "none"
  "each # = 0"                                 => "none"
  "0 # = 5"                                    => "none"
  "# = 99999999999999999999"                   => "none"
  "5-10 per #"                                 => "none"
  "# = 10, * = 5"                              => "none"
  "server 2 # = 10"                            => "none"
  "my ticket # is 123"                         => "none"
  "**Total** = 500"                            => "none"
  "log scale: 10"                              => "none"
}

expect scale_in("1/2 request per #") == "none"
expect scale_in("every two # = 10") == "none"
expect scale_in("build # = 4521") == "none"
expect scale_in("approximately 12 requests per #") == "23/2 to 25/2"
