fn split(line: Str) -> Text {
  said = split_speaker(Pasted { number: 1, text: line })
  "{said.speaker else "nobody"}:{said.text}"
}

test split {
  "<ann> 0-1ms #"             => "ann: 0-1ms #"
  "[12:01:33] <@ann> <5ms #"  => "ann: <5ms #"
  "2027-01-08 12:01\t< bo_2>" => "bo_2:"
  "<10ms ### -> 5"            => "nobody:<10ms ### -> 5"
  "<=10ms>"                   => "nobody:<=10ms>"
  "[0, 10) ###"               => "nobody:[0, 10) ###"
  "[1:30 pm] <Bo Li > hi"     => "Bo Li: hi"
  "PM <ann> about it"         => "nobody:PM <ann> about it"
  "<.5ms ## -> 20"            => "nobody:<.5ms ## -> 20"
  "<fast |====> 20"           => "nobody:<fast |====> 20"
  `<pre class="log">`         => `nobody:<pre class="log">`
  "<br />"                    => "nobody:<br />"
  "<>"                        => "nobody:<>"
}

test "each speaker's lines are kept together" {
  threads = split_threads("log:\n<ann> a\n<bo> b\n<ann> c\nwrapped\n\nthanks")
  expect threads.map(thread => thread.speaker else "nobody") == ["nobody", "ann", "bo"]
  expect threads.map(thread => thread.lines.map(line => line.number)) == [[1, 7], [2, 4, 5, 6], [3]]
}
