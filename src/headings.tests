import ./lines { read_line }

fn unit_in(heading: Str) -> Unit? {
  heading_unit(heading.split(';').map(text => read_line(0, text)))
}

test unit_in {
  "Latency (ms)"                          => :ms
  "     usecs   : count     distribution" => :us
  "@us:"                                  => :us
  "@latency_ns:"                          => :ns
  "response time in s;```"                => :s
  "time µs"                               => :us
  "in seconds, every 5 ms"                => :s
  "in seconds;ms | count"                 => :ms
  "Latency [s];;# = 10;"                  => :s
  "it took seconds;;Here's mine"          => none
  "ms or seconds"                         => none
  "Ms Lee's second server(s) (US), for us, in us-east, last 60 seconds" => none
}
