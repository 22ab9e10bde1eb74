import ./symbols { simplify }

fn summary(line: Str) -> Text {
  row = read_row(simplify(line)) else return "not a row"
  "{row.marks} marks, count {row.count?.digits else "none"}"
}

test summary {
  "0-10ms | ##### 52"                  => "5 marks, count 52"
  "0-10 ms: (1,200 requests) ###"      => "3 marks, count 1200"
  "0-10ms ####12"                      => "4 marks, count 12"
  "| 0-10ms | [##....] | n=7 |"        => "2 marks, count 7"
  "10-20ms |"                          => "0 marks, count none"
  "### | 10-20ms"                      => "3 marks, count none"
  "   4 -> 7    : 12   |****      |"   => "4 marks, count 12"
  "[1K, 2K)     3 |@@@      |"         => "3 marks, count 3"
  "[0s,  10ms]  6007  32.65%  ######"  => "6 marks, count 6007"
  "0.00 - 1.00 [    12]: ∎∎"           => "2 marks, count 12"
  "- 0-10ms: ## (2) <- ouch, 3 # here" => "2 marks, count 2"
  "0-10ms ### 12 34"                   => "not a row"
  "0-10ms ### ##"                      => "not a row"
  "0-10ms ### 1.2k"                    => "not a row"
  "0-10ms ### 1.000"                   => "not a row"
  "0-10ms ### -4"                      => "not a row"
  "0-10ms ### 12,5%"                   => "not a row"
  "0-10 KB ###"                        => "not a row"
  "10-20ms is typical for us"          => "not a row"
  "2027-01-08"                         => "not a row"
}

expect summary("10-20ms ## <- 500 requests") == "2 marks, count 500"

test "a printed count is never dropped from a row, whatever signs set it off" (count: u16) {
  for sign in ["", "|", ":", "=", "-", "--", "...", "<-", "<--", "->", "←", "~", "x", "n ="] {
    for noun in ["", " requests", " (5%)"] {
      for found in [
        summary("0-1s ## {sign} {count}{noun}"),
        summary("## 0-1s {sign} {count}{noun}"),
      ] {
        expect found == "2 marks, count {count}" or found == "not a row"
      }
    }
  }
}
