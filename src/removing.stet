// Finds the rows of the base table that some filters match.
import ./counting
import ./files { PageFile }
import ./pages { Code }
import ./questions { Filter }
import ./store { Store }

// A filter, with whether it matches each of its column's codes.
pub data CodeFilter { column: Int, codes: List<Bool> }

pub fn matches(filters: [CodeFilter], row: [Code]) -> Bool {
  filters.all(filter => filter.codes[row[filter.column]])
}

// A file that has rows to remove, and how many.
pub data Hit { file: PageFile, rows: Int }

pub data Removal { filters: List<CodeFilter> = [], hits: List<Hit> = [] }

// Reads the whole base table, so any damage is found before anything is written.
pub fn find(store: Store, filters: [Filter]) -> Removal {
  by_code = filters.map(filter => CodeFilter {
    column: filter.column,
    codes: counting.kept_codes(store, filter),
  })

  var hits = List<Hit>()
  for file in store.catalog.base {
    var rows = 0
    store.scan_rows(file, row => {
      if matches(by_code, row) { rows += 1 }
    })

    if rows > 0 { hits.push(Hit { file, rows }) }
  }

  Removal { filters: by_code, hits }
}

pub fn Removal.rows(self) -> Int { @hits.sum(hit => hit.rows) }
