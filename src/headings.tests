import ./kinds { read_line }
import ./paragraphs { heading_of }

fn unit_in(heading: Str) -> Unit? {
  lines = heading.split(';').map(text => read_line(0, text))
  heading_unit(heading_of(lines))
}

test unit_in {
  "Latency (ms)"                          => :ms
  "     usecs   : count     distribution" => :us
  "@us:"                                  => :us
  "@latency_ns:"                          => :ns
  "response time in s;```"                => :s
  "time µs"                               => :us
  "in seconds, every 5 ms"                => :s
  "in seconds;ms | count"                 => :ms
  "Latency [s];;# = 10;"                  => :s
  "latency in seconds for alpha"          => :s
  "Times are seconds"                     => :s
  "Alpha, in milliseconds:"               => :ms
  "Ann's server in ms, last night"        => :ms
  "ms      count"                         => :ms
  "| Latency, ms | Count |"               => :ms
  "latency in ms, not seconds"            => :ms
  "Latency (ms);it hung for seconds"      => :ms
  "it hung for a few seconds last night"  => none
  "it was back in seconds"                => none
  "they fixed it in minutes"              => none
  "only a few ms"                         => none
  "seconds later, it died"                => none
  "is your latency in seconds?"           => none
  "these are not in ms"                   => none
  "it took seconds;;Here's mine"          => none
  "ms or seconds"                         => none
  "Ms Lee's second server(s), for us, in us-east, last 60 seconds" => none
  "CAFÉ(S)"                               => none
  "Latency[s]"                            => :s
  "Alpha (US)"                            => none
  "Latency (US) in seconds"               => :s
}

expect unit_in("Response time (ms);Test duration (s): 60") == :ms

test "a question only cancels a unit in its own sentence" {
  (before, after) = (each("", "Hi. ", "Anyone there? "), each("", " Thanks.", " Is that slow?"))
  expect unit_in("{before}{each("Latency (s).", "Times are in seconds!")}{after}") == :s
  expect unit_in("{before}Is your latency in seconds?{after}") == none
}
