// The command's options, and the settings that they stand for.
import cli
import scan
import ./bars { Scale }
import ./buckets { Nanos }
import ./charts { Fallbacks }
import ./legends { read_legend }
import ./merge { Settings }
import ./numbers { read_number }
import ./percentiles { Share, whole }
import ./rounding { Digits }
import ./symbols { simplify }
import ./times { Unit, read_time }

// Combines the text histograms in pasted messages, and bounds their percentiles.
pub data Options {
  files: List<cli.FileOrDash> = [],  // the messages (standard input if there are none)
  percentiles: Text? = none,  // which to bound, in place of 50,90,95,99,100
  edges: Text? = none,  // the new histogram's boundaries, as in 10ms,50ms,1s
  scale: Text? = none,  // requests for each mark, in a chart that has no counts and no scale
  unit: Unit? = none,  // the unit of time, in a chart that names none
  skips: List<Text> = [],  // charts to set aside, as in 3,5
  compare: Bool = false,  // bound each server by itself, and say which is surely slower
  servers: List<Text> = [],  // name the server of some charts, as in alpha=1,3, and compare
  digits: Text? = none,  // round percentiles and gaps outward to N significant digits, from 1 to 9
}

pub Options is cli.Cli {
  files as "FILE",
  percentiles as "-p --percentiles LIST",
  edges as "-e --edges LIST",
  scale as "--scale N",
  unit as "--unit",
  skips as "--skip LIST",
  servers as "--server NAME=LIST",
  digits as "--digits N"
}

pub table BadOption | message: LogLine {
  percentiles       | "--percentiles takes numbers above 0 and up to 100, with at most 4 places, as in 50,99.9"
  edges             | "--edges takes times with their units, as in 10ms,50ms,1s"
  scale             | "--scale takes a number above 0, as in 10 or 2.5"
  skip              | "--skip takes the numbers of charts, as in 3,5"
  server            | "--server takes a name and the numbers of charts, as in alpha=1,3"
  two_names         | "--server gives a chart two different names"
  digits            | "--digits takes a whole number from 1 to 9"
}

pub fn read_settings(given: Options) -> Settings {
  var settings = Settings {
    fallbacks: Fallbacks { unit: given.unit },
    compares: given.compare or not given.servers.is_empty(),
  }

  if given.percentiles is some(list) {
    settings.shares = list.split(',').map(item => read_share(item) else fail BadOption.percentiles)
  }

  if given.edges is some(list) {
    settings.edges = list.split(',').map(item => read_edge(item) else fail BadOption.edges)
  }

  if given.scale is some(text) {
    settings.fallbacks.scale = read_scale(text) else fail BadOption.scale
  }

  if given.digits is some(text) {
    settings.digits = read_digits(text) else fail BadOption.digits
  }

  for list in given.skips {
    settings.skipped.extend(read_charts(list) else fail BadOption.skip)
  }

  settings.server_names = read_server_names(given.servers)
  settings
}

fn read_server_names(servers: [Text]) -> Map<Int, Text> {
  var names = Map<Int, Text>()
  for server in servers {
    (name, some(list)) = server.cut_last('=') else fail BadOption.server
    numbers = read_charts(list) else fail BadOption.server
    if name.is_empty() { fail BadOption.server }
    for number in numbers {
      if names.get_or_insert(number, name) != name { fail BadOption.two_names }
    }
  }

  names
}

fn read_share(text: Str) -> Share? {
  var scanner = scan.new(text.trim().trim_prefix("p"))
  percent = try read_number(edit scanner)
  if not scanner.is_at_end() { return none }
  Share.of(try percent.times(whole / 100))
}

fn read_edge(text: Str) -> Nanos? {
  simple = simplify(text.trim())
  if simple == "0" { return 0 }

  var scanner = scan.new(simple)
  time = try read_time(edit scanner)
  if not scanner.is_at_end() { return none }
  time.nanos(try time.unit)
}

fn read_scale(text: Str) -> Scale? { read_legend("# = {text}") }

fn read_digits(text: Str) -> Digits? { Digits.of(try text.parse_digits(10)) }

fn read_charts(list: Str) -> List<Int>? {
  var numbers = List<Int>()
  for item in list.split(',') { numbers.push(try item.trim().parse_digits(10)) }
  numbers
}
