// Changes the base table's rows: adds those of a CSV file, and takes out those that filters match.
import csv
import io
import streams
import system
import ./catalog { Catalog }
import ./columns
import ./files { PageFile }
import ./pages { Code, Layout, PageAddress, PageWriter }
import ./problems { Refused }
import ./questions { Filter }
import ./removing { CodeFilter, Removal }
import ./store { Store }

// A long load is split into files of about this many cells, so that it needn't fit in memory.
const usual_cells_per_file = 1 << 24

// The codes that a column's values get. A code is a position in the column's list of values, which
// has `size` of them with those that are new. A value that's listed twice gets its first position.
type Codebook { positions: Map<Text, Size>, size: Size }

fn Codebook.new(listed: [Text]) -> Codebook {
  var book = Codebook { positions: Map(), size: listed.size }
  for position, value in listed { _ = book.positions.get_or_insert(value, position) }
  book
}

fn Codebook.code_for(edit self, value: Text) -> Code {
  position = @positions.get_or_insert(value, @size)
  if position == @size { @size += 1 }
  Code.of(position) else fail Refused { message: "a column has too many different values" }
}

// Returns the list that this was made from, with the new values after it.
fn Codebook.extended(self, take listed: List<Text>) -> List<Text> {
  listed.reserve(@size - listed.size)
  for value, position in @positions {
    if position == listed.size { listed.push(value) }
  }

  listed
}

// A change that's under way. `base` has the files of rows that the table will have, so far.
type Load {
  catalog: Catalog,
  base: List<PageFile>,
  values: List<Codebook>,
  cells_per_file: Int,
  unwritten: List<Code> = [],
}

fn Load.new(store: Store, cells_per_file: Int) -> Load {
  claim if succeeds {
    result.catalog.shelf.allowance == store.catalog.shelf.allowance
      and result.base == store.catalog.base
  }

  values =
    columns.all(store.catalog.columns.size).map(column => Codebook.new(store.read_values(column)))
  Load { catalog: store.catalog, base: store.catalog.base, values, cells_per_file }
}

// The layout for rows that are added now.
fn Load.layout(self) -> Layout { Layout.for_rows(@values.map(known => known.size)) }

// `cells` says which of the row's cells belongs to each of the table's columns.
fn Load.add_row(edit self, row: [Text], cells: [Int]) {
  for column, cell in cells { @unwritten.push(@values[column].code_for(row[cell])) }
}

fn Load.write_rows(edit self, store: Store, layout: Layout) {
  claim @catalog.shelf.allowance == old @catalog.shelf.allowance
  claim (old @base).is_prefix_of(@base)

  if @unwritten.is_empty() { return }
  id = @catalog.new_file(:rows)
  width = @values.size
  var writer = PageWriter.new(layout, PageAddress { file: id.number, number: 0 })
  for row in @unwritten.chunks(width) { writer.add(row, 1) }
  store.write_rows(id, writer.finish())

  records = @unwritten.size / width
  @base.push(PageFile { id, columns: columns.all(width), layout, records })
  @unwritten.clear()
}

fn Load.write_new_values(edit self, store: Store) {
  // Every code keeps its value, even one that it shares with another.
  claim before Store.write_values(_, _, written) {
    last Store.read_values returned listed and listed.is_prefix_of(written)
  }

  for column, known in @values {
    if known.size == @catalog.columns[column].value_count { continue }
    id = @catalog.new_file(:values)
    store.write_values(id, known.extended(store.read_values(column)))
    @catalog.columns[column].values = id
    @catalog.columns[column].value_count = known.size
  }
}

fn find_cells(catalog: Catalog, header: [Text]) -> List<Int> {
  catalog.columns.map(column => {
    if header.count(name => name == column.name) > 1 {
      fail Refused { message: "the file has more than one \"{column.name}\" column" }
    }

    header.find(column.name)
      else fail Refused { message: "the file has no \"{column.name}\" column" }
  })
}

// Returns how many rows there were, and refuses any that doesn't match the filters. The last of
// them may be left unwritten.
fn Load.read_csv(edit self, store: Store, take input: io.Reader, filters: [Filter]) -> Int {
  claim @catalog.shelf.allowance == old @catalog.shelf.allowance
  claim (old @base).is_prefix_of(@base)

  wanted = filters.map(filter => (filter.column, Set.of(filter.values)))
  var added = 0, cells = List<Int>()
  var lines = streams.LineReader.new(system.no_limit)
  var rows = csv.named_line_reader_with(csv.Options {
    header_rules: csv.HeaderRules { duplicate_names: :first },  // `find_cells` checks the table's.
    max_row_bytes: system.no_limit,
  })

  loop {
    invariant @catalog.shelf.allowance == old @catalog.shelf.allowance

    has_line = lines.next(() => input.next()) catch streams.LineTooLong(_) {
      panic("lines have no limit")
    }

    step = if has_line { rows.add_line(lines.line_with_ending()) } else { rows.end() }
    if step is :invalid(reason) {
      fail Refused { message: "line {rows.error_line()}: {reason.message()}" }
    }

    if cells.is_empty() and (not rows.names.is_empty() or not has_line) {
      cells = find_cells(@catalog, rows.names)
    }

    if step is :row {
      if not wanted.all(((column, values)) => values.has(rows.row[cells[column]])) {
        fail Refused { message: "line {rows.line}: the row doesn't match the filters" }
      }

      @add_row(rows.row, cells)
      added += 1
    }

    if @unwritten.size >= @cells_per_file { @write_rows(store, @layout()) }
    if not has_line { return added }
  }
}

fn Load.keep_unless_matched(edit self, row: [Code], filters: [CodeFilter]) {
  // A row is left out just if every filter matches it.
  claim if every filter in filters {
    row.get(filter.column) is some(code) and filter.codes.get(code) == true
  } {
    @unwritten == old @unwritten
  } else {
    @unwritten == old @unwritten + row
  }

  if not removing.matches(filters, row) { @unwritten.extend(row) }
}

// Writes the unwritten rows, and what's left of the files that lose some. Those rows keep their
// layout, and share a file where they can, so they never take more pages than they did.
fn Load.write_rest(edit self, store: Store, removal: Removal) {
  claim @catalog.shelf.allowance == old @catalog.shelf.allowance
  claim every file in old @base {
    @base.has(file) or any hit in removal.hits { hit.file == file }
  }

  @base.retain(file => not removal.hits.any(hit => hit.file == file))
  spec untouched = @base
  var layout = @layout()
  for hit in reverse removal.hits.sorted_by(hit => hit.file.layout.code_widths.sum()) {
    invariant untouched.is_prefix_of(@base)

    cells_left = (hit.file.records - hit.rows) * @values.size
    if cells_left == 0 { continue }
    if hit.file.layout != layout or @unwritten.size + cells_left > @cells_per_file {
      @write_rows(store, layout)
      layout = hit.file.layout
    }

    store.scan_rows(hit.file, row => @keep_unless_matched(row, removal.filters))
  }

  @write_rows(store, layout)
}

// Makes the change, unless it adds and removes no row.
fn Load.commit(take self, edit store: Store, added: Int, removal: Removal, is_deferred: Bool) {
  proved require @catalog.shelf.allowance == store.catalog.shelf.allowance
  proved require store.catalog.base.is_prefix_of(@base)

  if added == 0 and removal.hits.is_empty() { return }
  @write_rest(store, removal)
  @write_new_values(store)
  @catalog.change_rows(@base, is_deferred)
  if @catalog.rows() != store.catalog.rows() - removal.rows() + added { panic("no row is lost") }
  store.commit(take @catalog, removal.hits.map(hit => hit.file))
}

// Adds all of the rows or none, and returns how many there were.
pub fn load(
  edit store: Store,
  take input: io.Reader,
  is_deferred: Bool = false,
  cells_per_file: Int = usual_cells_per_file,
) -> Int {
  // A load gives up no file of rows.
  claim before Store.commit(_, _, rewritten) { rewritten.is_empty() }

  var load = Load.new(store, cells_per_file)
  added = load.read_csv(store, input, [])
  load.commit(edit store, added, Removal {}, is_deferred)
  added
}

// Removes all of the rows that match or none, and returns how many there were.
pub fn remove(
  edit store: Store,
  filters: [Filter],
  is_deferred: Bool = false,
  cells_per_file: Int = usual_cells_per_file,
) -> Int {
  removal = removing.find(store, filters)
  Load.new(store, cells_per_file).commit(edit store, 0, removal, is_deferred)
  removal.rows()
}

// Removes the rows that match and adds the file's, as one change. Returns how many of each there
// were.
pub fn replace(
  edit store: Store,
  take input: io.Reader,
  filters: [Filter],
  is_deferred: Bool = false,
  cells_per_file: Int = usual_cells_per_file,
) -> (Int, Int) {
  removal = removing.find(store, filters)
  var load = Load.new(store, cells_per_file)
  added = load.read_csv(store, input, filters) catch Refused(refused) {
    store.remove_leftovers()  // A long file's first rows have been written by now.
    fail refused
  }

  if added == 0 {
    fail Refused { message: "the file has no rows; `remove` only takes rows out" }
  }

  load.commit(edit store, added, removal, is_deferred)
  (removal.rows(), added)
}
