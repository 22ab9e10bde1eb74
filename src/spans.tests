import scan
import ./ranges { read_range }
import ./times { show_span }

fn labels(ranges: Str) -> List<Label> {
  var found = List<Label>()
  for text in ranges.split(';') {
    var scanner = scan.new(text)
    range = read_range(edit scanner) else panic("the tests only have ranges")
    found.push(Label { line: found.size + 1, range })
  }

  found
}

fn resolved(ranges: Str) -> Text {
  spans = resolve(labels(ranges), :ms) catch problem {
    return "{problem.reason.name} on {problem.line}"
  }

  spans.map(span => show_span(span)).join("; ")
}

test resolved {
  "<10; 10-500; 500ms-1s; >1s" => "0 to 10 ms; 10 ms to 500 ms; 500 ms to 1 s; 1 s or more"
  "20-30; 0-10"                => "20 ms to 30 ms; 0 to 10 ms"
  "0-9; 10-19; 40-49"          => "0 to 10 ms; 10 ms to 20 ms; 40 ms to 50 ms"
  "0.0-0.4; 0.5-0.9"           => "0 to 500 us; 500 us to 1 ms"
  "0-5; 6-10; >10"             => "0 to 6 ms; 6 ms to 10 ms; 10 ms or more"
  "0-9; 20-29; 50+"            => "0 to 10 ms; 20 ms to 30 ms; 50 ms or more"
  "0-99; 1-1.9s"               => "0 to 100 ms; 1 s to 2 s"
  "0-9; 9.5-19"                => "0 to 9.5 ms; 9.5 ms to 20 ms"
  "<9; [20, 29); 40-49"        => "0 to 9 ms; 20 ms to 29 ms; 40 ms to 50 ms"
  "0-9; 20-29; >29"            => "0 to 9 ms; 20 ms to 29 ms; 29 ms or more"
  "<10; 20-29"                 => "0 to 10 ms; 20 ms to 29 ms"
  "0-9; 20-29.0"               => "0 to 9 ms; 20 ms to 29 ms"
  "[0, 9K] ns"                 => "0 to 10.24 us"
  "4 -> 7"                     => "4 ms to 8 ms"
  "0 -> 5; 5 -> 9"             => "0 to 5 ms; 5 ms to 9 ms"
  "[0]; [1]; [2, 4)"           => "0 to 1 ms; 1 ms to 2 ms; 2 ms to 4 ms"
  "[0, 1); [2, 3)"             => "0 to 1 ms; 2 ms to 3 ms"
  "<10; <20"                   => "overlap on 2"
  ">10; >20"                   => "overlap on 2"
  "0-10; 5-20"                 => "overlap on 2"
  "[1]; [1]"                   => "overlap on 2"
  "0-1; 900-1.2s"              => "backward_range on 2"
  "<0"                         => "backward_range on 1"
  "0-99999999999999999999"     => "bad_time on 1"
  "0 -> 9223372036854775807ns" => "bad_time on 1"
}

expect resolve(labels("0-1ms; 1-2"), none) fails Problem { line: 2, reason: :no_unit }
expect shared_unit(labels("0-1; 1+ s")) == :s
expect shared_unit(labels("0-1ms; 1+ s")) is none

type Tens = Int where 0 <= it <= 30
type BusyRows = List<Tens> where 1 <= it.size <= 5
type Places = Int where 0 <= it <= 2

fn with_places(digits: Int, places: Places) -> Text {
  unit = 10.pow(places)
  if places == 0 { "{digits}" } else { "{digits / unit}.{(digits % unit).zero_pad(places)}" }
}

test "rows such as 20-29 cover all ten steps, whichever of them are omitted" (
  busy: BusyRows,
  places: Places,
) {
  tens = Set.of(busy).keys()
  step = 1_000_000 / 10.pow(places)
  for layout in ["A-B", "Ams to Bms", "[A, B]"] {
    ranges = tens.map(ten => {
      layout
        .replace("A", with_places(ten * 10, places))
        .replace("B", with_places(ten * 10 + 9, places))
    })

    expect resolve(labels(ranges.join(";")), :ms)
      == tens.map(ten => Span { low: ten * 10 * step, high: (ten + 1) * 10 * step })
  }
}
