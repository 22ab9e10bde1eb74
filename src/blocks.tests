import ./kinds { read_line }

// Returns each chart's first and last line. Semicolons end the lines.
fn extents(message: Str) -> List<(Int, Int)> {
  lines = message.split(';').map(text => read_line(0, text))
  find_blocks(Transcript { lines, has_speaker: false })
    .map(block => (block.start + 1, Int(block.end)))
}

test extents {
  "hi;0-1 #;1-2;and mine;0-5 ##;bye"       => [(2, 3), (5, 5)]
  "0-1 #;1-2 #;;2-3 #;3-4 #"               => [(1, 5)]
  "0-1 #;1-2 #;;5-6 #;6-7 #"               => [(1, 2), (4, 5)]
  "0-1 #;1-2 #;;---;;2-3 #"                => [(1, 6)]
  "0-1 #;1-2 #;;---;;5-6 #"                => [(1, 2), (6, 6)]
  "0-1 #;1-2 1.2k;;2-3 #;3-4 #"            => [(1, 5)]
  "3-4 #;2-3 #;;1-2 #;0-1 #"               => [(1, 5)]
  "0-1 #;1-2 #;;0-1 #"                     => [(1, 2), (4, 4)]
  "1-2 #;;;0-1 #;;;1-2 #"                  => [(1, 1), (4, 7)]
  "0-1 #;1-2 #;;2-3 #;;0-5 #"              => [(1, 4), (6, 6)]
  "0-1 #;;1-2 #;;5-6 #"                    => [(1, 5)]
  "0-1 #;;1-2 #;;2-3 #"                    => [(1, 5)]
  "0-1 #;1-2 #;0-5 #;5-9 #"                => [(1, 2), (3, 4)]
  "2-3 #;1-2 #;0-1 #"                      => [(1, 3)]
  "#####;0-1 ##;##;1-2 #"                  => [(2, 4)]
  "0-1 #;1-2 #;overflow 3"                 => [(1, 3)]
  "10-20ms;or so;rated it ***"             => []
  "0-9 ##;9-99 #;wait;99+ 3;and;999+ 1.2k" => [(1, 2), (4, 4), (6, 6)]
  "ms | # requests;0-1 #;1-2 #;slow | #"   => [(2, 4)]
  "0-10ms 5"                               => [(1, 1)]
}
