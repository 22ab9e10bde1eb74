test has_range_and_count {
  "40 requests in 100-200ms"               => true
  "over 1 s (2k)"                          => true
  "I see 10-20ms on server 2"              => true
  "40 requests in 100-200"                 => false
  "10-20ms, or else 30-40ms"               => false
  "40 requests (5ms)"                      => false
  "p99 on web2 with v1.2 is 10-20ms"       => false
  "10-20ms for 5% of them, or 1.5 in ten"  => false
  "10-20ms at 12:01 on the 2nd, for 5 min" => false
}

test has_number_and_bar {
  "100 KB ==== 40"                => true
  "100 oooo40"                    => true
  "100 ▪️▪️ 40"                   => true
  "900 ms = 1 request"            => true
  "==== 100"                      => false
  "web2 ===="                     => false
  "== Week 2 =="                  => false
  "**server 1**"                  => false
  "server 1 = 40"                 => false
  "1 - alpha"                     => false
  "| 100 | 200 | 40 |"            => false
  "100 [ 40] ( 5%)"               => false
  "see you at 5!!! or 6 ..."      => false
  "3 were 5xx in C++"             => false
  "2027-01-08 12:01 http://alpha" => false
}
