// Adds the rows of a CSV file to the base table.
import csv
import io
import streams
import system
import ./catalog { Catalog }
import ./columns
import ./files { PageFile }
import ./pages { Code, Layout, PageAddress, PageWriter }
import ./problems { Refused }
import ./store { Store }

// A long load is split into files of about this many cells, so that it needn't fit in memory.
const usual_cells_per_file = 1 << 24

// A load that's under way. A value's code is its position in its column's set in `values`. `base`
// has the files of rows that the table will have, so far.
type Load {
  catalog: Catalog,
  base: List<PageFile>,
  values: List<Set<Text>>,
  unwritten: List<Code> = [],
}

fn Load.new(store: Store) -> Load {
  values = columns.all(store.catalog.columns.size).map(column => Set.of(store.read_values(column)))
  Load { catalog: store.catalog, base: store.catalog.base, values }
}

// `cells` says which of the row's cells belongs to each of the table's columns.
fn Load.add_row(edit self, row: [Text], cells: [Int]) {
  for column, cell in cells {
    edit known = @values[column]
    position = known.position(row[cell]) else known.size
    if position == known.size { known.add(row[cell]) }
    code = Code.of(position) else fail Refused { message: "a column has too many different values" }
    @unwritten.push(code)
  }
}

fn Load.write_rows(edit self, store: Store) {
  claim @catalog.shelf.allowance == old @catalog.shelf.allowance
  claim (old @base).is_prefix_of(@base)

  if @unwritten.is_empty() { return }
  id = @catalog.new_file(:rows)
  width = @values.size
  layout = Layout.for_rows(@values.map(known => Size(known.size)))
  var writer = PageWriter.new(layout, PageAddress { file: id.number, number: 0 })
  for row in @unwritten.chunks(width) { writer.add(row, 1) }
  store.write_rows(id, writer.finish())

  records = @unwritten.size / width
  @base.push(PageFile { id, columns: columns.all(width), layout, records })
  @unwritten.clear()
}

fn Load.write_new_values(edit self, store: Store) {
  for column, known in @values {
    if known.size == @catalog.columns[column].value_count { continue }
    id = @catalog.new_file(:values)
    store.write_values(id, known.keys())
    @catalog.columns[column].values = id
    @catalog.columns[column].value_count = known.size
  }
}

fn find_cells(catalog: Catalog, header: [Text]) -> List<Int> {
  catalog.columns.map(column => {
    if header.count(name => name == column.name) > 1 {
      fail Refused { message: "the file has more than one \"{column.name}\" column" }
    }

    header.find(column.name)
      else fail Refused { message: "the file has no \"{column.name}\" column" }
  })
}

// Adds all of the rows or none, and returns how many there were.
pub fn load(
  edit store: Store,
  take input: io.Reader,
  is_deferred: Bool = false,
  cells_per_file: Int = usual_cells_per_file,
) -> Int {
  var load = Load.new(store), cells = List<Int>()
  var lines = streams.LineReader.new(system.no_limit)
  var rows = csv.named_line_reader_with(csv.Options {
    header_rules: csv.HeaderRules { duplicate_names: :first },  // `find_cells` checks the table's.
    max_row_bytes: system.no_limit,
  })

  loop {
    invariant load.catalog.shelf.allowance == store.catalog.shelf.allowance

    has_line = lines.next(() => input.next()) catch streams.LineTooLong(_) {
      panic("lines have no limit")
    }

    step = if has_line { rows.add_line(lines.line_with_ending()) } else { rows.end() }
    if step is :invalid(reason) {
      fail Refused { message: "line {rows.error_line()}: {reason.message()}" }
    }

    if cells.is_empty() and (not rows.names.is_empty() or not has_line) {
      cells = find_cells(load.catalog, rows.names)
    }

    if step is :row { load.add_row(rows.row, cells) }
    if load.unwritten.size >= cells_per_file { load.write_rows(store) }
    if not has_line { break }
  }

  load.write_rows(store)
  load.write_new_values(store)
  added = load.base.sum(file => Int(file.records)) - store.catalog.rows()
  if added == 0 { return 0 }
  load.catalog.change_rows(load.base, is_deferred)
  store.commit(take load.catalog)
  added
}
