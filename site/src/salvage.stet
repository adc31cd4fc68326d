// Chooses which lines of a story a smaller crowd should keep.
import ./body { Pair }
import ./census { Census }
import ./futures { Catalog }
import ./rules { Rule }

// A step weighs one line for one census. This many take about a second.
pub const step_limit = 50_000_000

// The first time that a census meets a pair, finding what becomes of it takes this many steps.
pub const steps_to_meet = 100

// Where the lines can take the crowd, if any of them may be struck out. It starts at census 0.
data Ways {
  // For each line, how many censuses the crowd could have come to before it.
  widths: List<Size>,
  // For each pair, the census that it leads to from each census that has its two bodies.
  leads: Map<Pair, List<Size?>>,
  census_count: Size,
}

fn Ways.leads_of(self, pair: Pair) -> [Size?] {
  @leads.get(pair) else panic("each line's pair was followed")
}

fn ways_through(rules: [Rule], start: Census, lines: [Pair], limit: Int) -> Ways? {
  var catalog = Catalog(), widths = List<Size>(), leads = Map<Pair, List<Size?>>(), steps = 0
  _ = catalog.number(start)
  for pair in lines {
    width = catalog.censuses.size
    widths.push(width)
    steps += width
    if steps > limit { return none }

    edit known = leads.get_or_insert(pair, [])
    for from in known.size..width {
      if not catalog.censuses[from].can_meet(pair) {
        known.push(none)
        continue
      }

      steps += steps_to_meet
      if steps > limit { return none }
      known.push(catalog.number(catalog.censuses[from].after(rules, pair)))
    }
  }

  Ways { widths, leads, census_count: catalog.censuses.size }
}

// Says of each line whether to keep it, so that the crowd holds as many as it can, in their order.
// Of two ways that keep as many, it takes the one that keeps the earliest line on which they
// differ. Returns none if that would take more than `limit` steps.
pub fn lines_to_keep(rules: [Rule], start: Census, lines: [Pair], limit: Int) -> List<Bool>? {
  ways = try ways_through(rules, start, lines, limit)

  // Working back from the end, `most` has how many of the later lines each census can keep.
  var most = List.filled(ways.census_count, u32(0))
  var is_worth_keeping = List.filled(lines.size, List<u8>())
  for at, pair in reverse lines {
    leads = ways.leads_of(pair)
    later = most[..ways.widths.get(at + 1) else ways.census_count].list()
    var verdicts = List.filled(ways.widths[at], u8(0))
    for from in 0..ways.widths[at] {
      if leads[from] is some(to) and later[to] + 1 >= later[from] {
        most[from] = later[to] + 1
        verdicts[from] = 1
      }
    }

    is_worth_keeping[at] = verdicts
  }

  var kept = List<Bool>(), census: Size = 0
  for at, pair in lines {
    kept.push(is_worth_keeping[at][census] == 1)
    if kept[at] {
      census = ways.leads_of(pair)[census] else panic("a kept line can be held")
    }
  }

  kept
}
