// The store's folder. No other module touches its files.
//
// A change first makes its new files durable, and then saves the catalog that names them, and that
// lists the files that it dropped. Then it removes those, and saves the catalog without that list.
// What an interrupted change leaves is removed before the next.
import bytes { Bytes }
import crc
import file_changes
import io
import ./catalog { Catalog, sealed, unsealed }
import ./columns
import ./files { FileId, Fingerprint, PageFile }
import ./pages { Code, Layout, PageAddress, Pages, is_intact, page_size }
import ./problems { Damaged, Refused, Unsound }
import ./shelf { Summary }

const catalog_name = "catalog"
const pages_per_read = 64

// An open store. Commands that would change it wait until this is dropped.
pub type Store { folder: io.Folder, lock: io.Lock, pub readonly catalog: Catalog }

data ValueList { values: List<Text> }

ValueList is Bytes { is_saved = true }

pub fn create(path: Path, catalog: Catalog) {
  folder = io.Folder.open_or_create(path)
  _lock = folder.lock()

  // An interrupted save leaves only a hidden file.
  if folder.list_names().any(name => not name.starts_with(".")) {
    fail Refused { message: "\"{folder.name}\" isn't empty" }
  }

  folder.save(catalog_name, sealed(bytes.encode(catalog)))
}

fn read_catalog(folder: io.Folder) -> Catalog {
  file = folder.read(catalog_name) catch io.Error { reason: :missing, .. } {
    fail Refused { message: "\"{folder.name}\" isn't a store; make one with `create`" }
  }

  contents = unsealed(file) else fail Damaged { file: folder.name_of(catalog_name) }
  bytes.try_decode<Catalog>(contents) else fail Damaged { file: folder.name_of(catalog_name) }
}

pub fn open_to_read(path: Path) -> Store {
  folder = io.Folder.open_to_read(path)
  lock = folder.lock(shared: true)
  catalog = read_catalog(folder)
  Store { folder, lock, catalog }
}

pub fn read(path: Path) -> Catalog {
  store = open_to_read(path)
  take store.catalog
}

// Copies all of `input` to a file on the store's disk, without holding the store. The file has no
// name, so it's gone once it's closed.
pub fn spool(path: Path, take input: io.Reader) -> io.File {
  claim never uses files except [files.read, file_changes.create_unnamed, io.File.add]

  _ = read_catalog(io.Folder.open_to_read(path))  // A wrong folder is refused before the wait.
  file = file_changes.create_unnamed(path)
  for chunk in take input { file.add(chunk) }
  file
}

pub fn open_to_edit(path: Path) -> Store {
  folder = io.Folder.open_to_edit(path)
  lock = folder.lock()
  catalog = read_catalog(folder)

  // The last command may have been killed before its changes were durable. We can't build on those
  // while a power cut could still undo them, or bring back a summary's unfinished save.
  _ = file_changes.remove_temps(path)
  folder.sync()
  var store = Store { folder, lock, catalog }
  store.remove_leftovers()
  store.forget_dropped()
  store
}

fn fingerprint_of(contents: [u8]) -> Fingerprint {
  :first_page(crc.crc32c(0, contents.first_items(page_size)))
}

// Returns none if the file is gone, or if a user has put a link or a folder in its place.
fn Store.fingerprint(self, id: FileId) -> Fingerprint? {
  if @folder.stat(id.name())?.kind != :file { return none }
  file = @folder.open(id.name()) catch io.Error { reason: :denied, .. } { return :unreadable }
  var page = List.filled(page_size, u8(0))
  size = file.read_at(0, edit page)
  fingerprint_of(page[..size])
}

// Says whether a file holds what the store wrote, which its name doesn't show.
fn Store.wrote(self, id: FileId) -> Bool {
  found = @folder.stat(id.name()) else return false
  if found.kind != :file { return false }
  if @catalog.dropped?.get(id) is some(dropped) and @fingerprint(id) == dropped { return true }
  if id.kind == :values { return unsealed(@folder.read(id.name())) is not none }
  if found.size == 0 { return @catalog.may_have_left_empty(id) }

  // A page's checksum covers its file's number, so any one of them shows whose file this is.
  file = @folder.open(id.name())
  for number in 0..found.size / page_size {
    page = file.read_exact(number * page_size, page_size) else return false
    if is_intact(page, PageAddress { file: id.number, number }) { return true }
  }

  false
}

// Removes those of these files that the catalog does without.
fn Store.remove_unneeded(self, files: [FileId]) {
  claim before io.Folder.remove(_, name, _) { not @catalog.needs_file(name) }

  in_use = Set.of(@catalog.files().map(file => file.name()))

  // The search is much quicker with this step.
  prove every file in @catalog.files() { in_use.has(file.name()) }
  for file in files {
    if not in_use.has(file.name()) { @folder.remove(file.name()) }
  }
}

fn Store.in_the_way(self, id: FileId) -> Refused {
  name = @folder.name_of(id.name())
  Refused { message: "\"{name}\" is only named like the store's files; move it away" }
}

// Any other file with such a name is refused, since a later change might need that name.
pub fn Store.remove_leftovers(self) {
  in_use = Set.of(@catalog.files())
  named = @folder.list_names().filter_map(name => FileId.from_name(name))
  leftovers = Set.of(named.filter(id => not in_use.has(id)))
  for id in leftovers {
    if not (@catalog.may_have_left(id, leftovers) and @wrote(id)) { fail @in_the_way(id) }
  }

  // The latest goes first, so that if this is cut short, the rest are still numbered in turn.
  @remove_unneeded(leftovers.keys().sorted_by(id => -id.number))
}

fn Store.save(edit self, take catalog: Catalog, take dropped: Map<FileId, Fingerprint>) {
  catalog.dropped = dropped
  @folder.save(catalog_name, sealed(bytes.encode(catalog)))
  @catalog = catalog
}

// Once the dropped files are gone, whatever takes one of their names is a user's.
fn Store.forget_dropped(edit self) {
  if @catalog.dropped is some(files) and not files.is_empty() { @save(@catalog, Map()) }
}

// `rewritten` has the files of rows that the user asked to take some rows out of.
pub fn Store.commit(edit self, take catalog: Catalog, rewritten: [PageFile] = []) {
  // The files that this drops are removed only afterwards, so they have to fit as well.
  proved require @catalog.shelf.fits_in(catalog.shelf.allowance)

  // No other loaded row is ever given up.
  proved require every file in @catalog.base { catalog.base.has(file) or rewritten.has(file) }

  // No summary outlasts the rows that it was built from.
  proved require catalog.base == @catalog.base
    or (catalog.shelf.finished.is_empty() and catalog.shelf.half_built is none)

  // A file is removed only once the catalog that does without it has been saved.
  claim before io.Folder.remove(_, name, _) {
    io.Folder.save returned _ and not catalog.needs_file(name)
  }

  kept = Set.of(catalog.files())
  var dropped = Map<FileId, Fingerprint>()
  for id in @catalog.files() {
    if not kept.has(id) and @fingerprint(id) is some(fingerprint) { dropped[id] = fingerprint }
  }

  @save(catalog, dropped)
  @remove_unneeded(dropped.keys())
  @forget_dropped()
}

// Commits a change to the catalog, unless it fails.
pub fn Store.change<E>(edit self, change: fn(edit Catalog) fails E) {
  var catalog = copy @catalog
  change(edit catalog)
  @commit(catalog)
}

fn Store.damaged(self, file: FileId) -> Damaged { Damaged { file: @folder.name_of(file.name()) } }

// Returns a column's values, in the order of their codes.
pub fn Store.read_values(self, column: Int) -> List<Text> {
  id = @catalog.columns[column].values else return []
  file = @folder.read(id.name())
  contents = unsealed(file) else fail @damaged(id)
  list = bytes.try_decode<ValueList>(contents) else fail @damaged(id)
  if list.values.size != @catalog.columns[column].value_count { fail @damaged(id) }
  take list.values
}

// The file gets its name only once it's whole, so a leftover can be known by its checksum.
fn Store.write_new(self, id: FileId, contents: [u8]) {
  @folder.save_new(id.name(), contents) catch io.Error { reason: :exists, .. } {
    fail @in_the_way(id)
  }
}

pub fn Store.write_values(self, id: FileId, take values: List<Text>) {
  require id.kind == :values
  claim never uses files except [io.Folder.save_new]

  @write_new(id, sealed(bytes.encode(ValueList { values })))
}

// Commits other values for a column's codes. The rows and the summaries hold only codes, so they
// stay as they are.
pub fn Store.replace_values(edit self, column: Int, take values: List<Text>) {
  require values.size == @catalog.columns[column].value_count
  claim never uses files except [Store.save, Store.write_new, Store.commit]

  // Wherever this is cut short, the saved catalog has all else as it was.
  claim before Store.save(_, saved, _) { saved.differs_only_in_values((old self).catalog, column) }

  // The column takes the new list in one save, and only once that list is on disk.
  claim before Store.save(_, saved, _) {
    saved.columns[column] == (old self).catalog.columns[column]
      or (last Store.write_new(_, id, _) returned _ and saved.columns[column].values == id)
  }

  var catalog = copy @catalog
  id = catalog.new_file(:values)
  contents = sealed(bytes.encode(ValueList { values }))

  // A list of values that follows no new rows would be taken for a user's copy, if this were cut
  // short. So it's listed as dropped until it's committed.
  @save(catalog, Map.of_pairs([(id, fingerprint_of(contents))]))
  @write_new(id, contents)
  catalog.columns[column].values = id
  @commit(catalog)
}

pub fn Store.write_rows(self, id: FileId, pages: [u8]) {
  require id.kind == :rows
  claim never uses files except [io.Folder.save_new]

  @write_new(id, pages)
}

// Writes the last pages of a summary's file, and commits the catalog that has that summary. The
// file ends exactly where the catalog's shelf says, so it's within the allowance.
pub fn Store.commit_summary_pages(edit self, take catalog: Catalog, summary: Summary, pages: [u8]) {
  require catalog.shelf.all().has(summary), pages.size <= summary.pages * page_size
  proved require @catalog.shelf.has_room_for(summary.pages)
  proved require catalog.shelf.allowance == @catalog.shelf.allowance
    and catalog.base == @catalog.base

  // The file never reaches past what the saved allowance leaves beside the finished summaries.
  claim before io.File.write_at(_, at, written) {
    (old self).catalog.shelf.has_room_for((at + written.size).ceil_div(page_size))
  }

  claim before io.File.resize(_, size) {
    (old self).catalog.shelf.has_room_for(size.ceil_div(page_size))
  }

  claim before io.Folder.save_new(_, _, written, _, _) {
    (old self).catalog.shelf.has_room_for(written.size.ceil_div(page_size))
  }

  claim never uses files except [
    files.read,
    io.Folder.save_new,
    io.Folder.open_to_write,
    io.File.resize,
    io.File.write_at,
    io.File.sync,
    Store.commit,
  ]

  claim before io.File.write_at(_, at, written) {
    written == pages and at + pages.size == summary.pages * page_size
  }

  claim before io.Folder.save_new(_, _, written, _, _) {
    written == pages and pages.size == summary.pages * page_size
  }

  // The pages are synced before the catalog names them.
  claim before io.Folder.save_new(_, _, _, _, durable) { durable }
  claim before io.File.write_at(_, _, _) { not io.File.sync called }
  claim before Store.commit(_, _, _) { io.Folder.save_new returned _ or io.File.sync returned _ }

  start = summary.pages * page_size - pages.size
  if start == 0 {
    @write_new(summary.file.id, pages)
  } else {
    file = @folder.open_to_write(summary.file.id.name(), create: false)
    if file.size() < start { fail @damaged(summary.file.id) }

    // An interrupted step may have left some pages. If its sync failed, writing over them wouldn't
    // make them durable, so they're cut off first.
    file.resize(start)
    file.write_at(start, pages)
    file.sync()
  }

  @commit(catalog)
}

// Says whether a file has these pages, starting at page number `first`.
pub fn Store.has_pages(self, id: FileId, first: Pages, pages: [u8]) -> Bool {
  file = @folder.open(id.name()) catch io.Error { reason: :missing, .. } { return false }
  file.read_exact(first * page_size, pages.size) is some(found) and found == pages
}

pub fn Store.is_longer_than(self, id: FileId, pages: Int) -> Bool {
  @folder.stat(id.name()) is some(found) and found.size > pages * page_size
}

// Calls `visit` for each record of these files, with its codes for the `needed` columns, and its
// count.
pub fn Store.scan<E>(self, source: [PageFile], needed: [Int], visit: fn([Code], Size) fails E) {
  claim before io.Folder.open(_, name) {
    any file in source { name == file.id.name() }
  }

  claim before Layout.read_page(_, page, _, _, _) {
    last is_intact(checked, _) returned true and checked == page
  }

  for file in source {
    positions = columns.positions(file.columns, needed)
    per_page = file.layout.records_per_page()
    opened = @folder.open(file.id.name()) catch io.Error { reason: :missing, .. } {
      fail @damaged(file.id)
    }

    for first in 0..file.pages() by pages_per_read {
      count = min(pages_per_read, file.pages() - first)
      batch = opened.read_exact(first * page_size, count * page_size) else fail @damaged(file.id)
      for number in first..first + count {
        page = batch.chunk(number - first, page_size)
        if not is_intact(page, PageAddress { file: file.id.number, number }) {
          fail @damaged(file.id)
        }

        records = min(per_page, file.records - number * per_page)
        file.layout.read_page(page, records, positions, visit)
      }
    }
  }
}

// Calls `visit` for each row of one of the base table's files, and fails unless the file is sound.
pub fn Store.scan_rows<E>(self, file: PageFile, visit: fn([Code]) fails E) {
  value_counts = file.columns.map(column => @catalog.columns[column].value_count)
  @scan([file], file.columns, (codes, _) => {
    if not codes.size.all_below(at => codes[at] < value_counts[at]) { fail @damaged(file.id) }
    visit(codes)
  })

  if @is_longer_than(file.id, file.pages()) { fail @damaged(file.id) }
}

// Returns what `check` finds wrong with a file, if anything.
fn Store.flaw(self, id: FileId, check: fn() fails Damaged | io.Error) -> Text? {
  check() catch e {
    return match e {
      Damaged(_) | io.Error { reason: :missing, .. } => @damaged(id).message()
      io.Error(failure) => "{failure}"
    }
  }

  none
}

// Reads every file of rows and every list of values, and fails unless all of them are sound.
pub fn Store.check_table(self) {
  var messages = @catalog.base.filter_map(file => @flaw(file.id, () => @scan_rows(file, _ => {})))
  for at, column in @catalog.columns {
    id = column.values else continue
    if @flaw(id, () => { _ = @read_values(at) }) is some(message) { messages.push(message) }
  }

  if not messages.is_empty() { fail Unsound { messages } }
}
