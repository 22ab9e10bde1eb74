fn kind_of(text: Str) -> Text {
  match read_line(1, text).kind {
    :blank => "blank"
    :ruled => "ruled"
    :row(_) => "row"
    :broken_row => "broken"
    :bucket_entry => "bucket entry"
    :stray => "stray"
    :label => "label"
    :legend(_) => "legend"
    :prose => "prose"
  }
}

test kind_of {
  " \t"                      => "blank"
  "+---+"                    => "ruled"
  "`0-10ms ### 4`"           => "row"
  "0-10ms 1.2k"              => "broken"
  "0-10 KB ###"              => "broken"
  "0-10ms ====="             => "broken"
  "0.012 [123] |■■■"         => "broken"
  "slow | ##"                => "broken"
  "slow | #"                 => "broken"
  "time | #"                 => "stray"
  "slow | # 3"               => "broken"
  "errors ### 3 of them"     => "broken"
  "overflow | 3"             => "broken"
  "alpha 0-10ms 3"           => "broken"
  "  ##### 12"               => "stray"
  "   45"                    => "stray"
  "too slow"                 => "label"
  "# = 10"                   => "legend"
  "0-10ms ### (each # = 5)"  => "broken"
  "each # = 2%"              => "prose"
  "```"                      => "prose"
  "## Ann's server ##"       => "prose"
  "from **Ann**:"            => "prose"
  "see #12 in ##ops"         => "prose"
  "I'm @ home"               => "prose"
  "10-20ms is typical"       => "prose"
  "2027-01-08 12:00 | alpha" => "prose"
  "median: 10-20ms"          => "prose"
  "total: 500"               => "prose"
  "more later"               => "prose"
}
