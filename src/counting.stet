// Answers a question from the base table or from a summary, with the same code for both.
import csv
import ./files { PageFile }
import ./pages { Code }
import ./questions { Filter, Question }
import ./store { Store }

// Says for each of the column's codes whether the filter keeps it.
pub fn kept_codes(store: Store, filter: Filter) -> List<Bool> {
  claim if succeeds {
    last Store.read_values(_, column) returned values
      and column == filter.column
      and result == values.map(value => filter.values.has(value))
  }

  wanted = Set.of(filter.values)
  store.read_values(filter.column).map(value => wanted.has(value))
}

fn count_groups(store: Store, source: [PageFile], question: Question) -> Map<List<Code>, Int> {
  kept = question.filters.map(filter => kept_codes(store, filter))
  key_size = question.by.size
  var counts = Map<List<Code>, Int>()

  // A total is given even if no row matches.
  if key_size == 0 { counts.put([], 0) }
  store.scan(source, question.columns(), (codes, count) => {
    if kept.size.all_below(at => kept[at][codes[key_size + at]]) {
      counts.get_or_insert(codes[..key_size], 0) += count
    }
  })

  counts
}

// Returns CSV, sorted by value. `source` has to have every column that the question uses.
pub fn answer(store: Store, source: [PageFile], question: Question) -> Text {
  values = question.by.map(column => store.read_values(column))
  var lines = count_groups(store, source, question).map((codes, count) => {
    (List.filled_by(codes.size, at => values[at][codes[at]][..]), count)
  })

  lines.sort()

  var out = csv.Writer.for_programs(',', line_ending: :lf)
  out.write_row(store.catalog.names(question.by) + ["count"])

  // Codes that share a value share a line.
  for same in lines.chunks_by(line => line.0[..]) {
    for value in same[0].0 { out.write_cell(value) }
    out.write_cell("{same.sum(line => line.1)}")
    out.end_row()
  }

  out.take_text()
}
