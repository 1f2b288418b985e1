// Builds a table from a file, and times a search for each query. For each it prints the count, the
// numbers on the first and last pages of 50, and the time of the slower of those pages.

import symbolnames { Table }
import extra/timing
import ./list

const page_size = 50

fn report(names: Table, query: Str) -> Text {
  count = names.search(query, 0, 0).count
  skips = [0, max(count - page_size, 0)]
  times = timing.run(timing.Options { time_per_case: 200ms }, (edit bench) => {
    for i, skip in skips {
      bench.time("page {i}", timing.inputs([skip]), start => names.search(query, start, page_size))
    }
  })

  slower = times.cases.max_by(case => case.median()) else panic("two pages were timed")
  pages = skips.map(skip => names.search(query, skip, page_size).symbols.map(found => found.number))
  "{count};{pages};{(slower.median() / 1e6).to_fixed(2)};{(slower.best() / 1e6).to_fixed(2)}"
}

fn main() -> u8 {
  args = Env.args()
  [path, _, ..] = args else {
    Log.line("usage: search FILE QUERY...")
    return 2
  }

  names = symbolnames.build(list.read("{path}"))
  Console.print("count;first and last pages;median ms;best ms")
  for query in args[1..] { Console.print(report(names, "{query}")) }
  0
}
