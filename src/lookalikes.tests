test likeness {
  "greater than 20ms | 2"      => :chart
  "| timed out | 1.2k |"       => :chart
  "20ms+ (timeouts) 2 reqs"    => :chart
  "0-10ms ++++"                => :chart
  "[0, 10) oooo"               => :chart
  "0-10ms (cached) ▒▒"         => :chart
  "30 | 0-10ms"                => :chart
  "fast ++++ 40"               => :chart
  "++++ 0-10ms"                => :row
  "0-10ms ////"                => :row
  "10ms ▒▒▒▒"                  => :row
  "10-20ms!!"                  => :row
  "20ms and slower: 2 (5%)"    => :row
  "timed out [2]"              => :row
  "## longer 20"               => :row
  "longer |"                   => :row
  "above max 2"                => :row
  "20ms and slower"            => :label
  "=== 24h ==="                => :last_row
  "# longer"                   => :last_row
  "no reply | 2 requests"      => :last_row
  "| länger | 2 |"             => :last_row
  "5000 | 3"                   => :last_row
  "dropped |"                  => :last_row
  "| Total | 40 |"             => :chat
  "p99 | 120"                  => :chat
  "max 20ms | 2"               => :chat
  "ms | n"                     => :chat
  "| range | count |"          => :chat
  "|---|---|"                  => :chat
  "10-20ms is typical"         => :doubtful
  "10-20ms, probably"          => :doubtful
  "10-20% of them"             => :chat
  "10-20%, roughly"            => :chat
  "wow 🔥🔥🔥"                 => :chat
  "server 2"                   => :doubtful
  "more from server 2"         => :doubtful
  "1200 requests over 24h"     => :doubtful
  "2027-01-08 12:00-13:00"     => :chat
  "it got slower after a week" => :chat
}
