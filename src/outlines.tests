test has_range_and_count {
  "40 requests in 100-200ms"               => true
  "over 1 s (2k)"                          => true
  "I see 10-20ms on server 2"              => true
  "40 requests in 100-200"                 => false
  "10-20ms, or else 30-40ms"               => false
  "40 requests (5ms)"                      => false
  "p99 on web2 with v1.2 is 10-20ms"       => false
  "10-20ms for 5% of them, or 1.5 in ten"  => false
  "10-20ms at 12:01 on the 2nd, for 5 min" => false
}

test bar_after_number {
  "100 KB ==== 40"                => :sure
  "100 oooo40"                    => :sure
  "100 ▪️▪️ 40"                   => :sure
  "900 ms = 1 request"            => :sure
  "==== 100"                      => :missing
  "web2 ===="                     => :missing
  "== Week 2 =="                  => :missing
  "**server 1**"                  => :missing
  "server 1 = 40"                 => :doubtful
  "1 - alpha"                     => :missing
  "| 100 | 200 | 40 |"            => :missing
  "100 [ 40] ( 5%)"               => :missing
  "see you at 5!!!"               => :missing
  "or at 6 ..."                   => :doubtful
  "3 were 5xx in C++"             => :missing
  "2027-01-08 12:01 http://alpha" => :missing
}
