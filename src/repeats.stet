// Finds the charts whose rows are all in an earlier one. Thousands of charts may share most of
// their rows, so they aren't compared in pairs. This is Aho and Corasick's search, with each chart
// as both a pattern and a text, and its time is linear in the number of rows.
import ./buckets { Bucket }

// Each has the position of the earliest such chart.
pub type Repeat = whole(Int) | part(Int)

// A run of rows that some chart begins with.
data Prefix {
  suffix: Size,   // the longest other prefix that this one ends with
  earliest: Int,  // the first chart that's known to have this run anywhere
}

// Prefixes go by their positions. The first is the empty one, and none is longer than a later one.
data Trie { prefixes: List<Prefix>, longer: Map<(Size, Bucket), Size> }

// A chart with no rows repeats nothing.
pub fn find_repeats(charts: [List<Bucket>]) -> List<Repeat?> {
  var trie = Trie { prefixes: [Prefix { suffix: 0, earliest: 0 }], longer: Map() }
  var reached = List<Size>.filled(charts.size, 0)
  var unfinished = List.filled_by(charts.size, at => at), depth = 0
  while not unfinished.is_empty() {
    unfinished.retain(at => depth < charts[at].size)
    for at in unfinished {
      reached[at] = trie.extend(reached[at], charts[at][depth], at)
    }

    depth += 1
  }

  // A chart that has a run also has each run that it ends with.
  for at in reverse 1..trie.prefixes.size {
    Prefix { suffix, earliest } = trie.prefixes[at]
    trie.prefixes[suffix].earliest = min(trie.prefixes[suffix].earliest, earliest)
  }

  var repeats = List<Repeat?>(), first_seen = Map<Size, Int>()
  for at, prefix in reached {
    original = first_seen.get_or_insert(prefix, at)
    earliest = trie.prefixes[prefix].earliest
    repeats.push(
      if charts[at].is_empty() or earliest == at {
        none
      } else if original < at {
        Repeat.whole(original)
      } else {
        Repeat.part(earliest)
      }
    )
  }

  repeats
}

// Returns the prefix that has one more row. If that's new, `chart` is the first to begin with it.
fn Trie.extend(edit self, prefix: Size, row: Bucket, chart: Int) -> Size {
  if @longer.get((prefix, row)) is some(known) { return known }

  @prefixes.push(Prefix { suffix: @longest_suffix(prefix, row), earliest: chart })
  @longer[(prefix, row)] = @prefixes.size - 1
  @prefixes.size - 1
}

fn Trie.longest_suffix(self, prefix: Size, row: Bucket) -> Size {
  var shorter = prefix
  while shorter != 0 {
    shorter = @prefixes[shorter].suffix
    if @longer.get((shorter, row)) is some(found) { return found }
  }

  0
}
