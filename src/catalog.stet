// Everything that the store knows about its files. Saving the catalog is what commits a change.
import bytes { Bytes }
import crc
import ./columns { Columns, covers }
import ./files { FileId, FileKind, Fingerprint, PageFile }
import ./history { History, Shape, Times }
import ./moves { Forecast, Step, sets_aside }
import ./pages { Code, Layout, Pages, fits, max_columns }
import ./picking { Demand, Outline, SummaryPages, Workload }
import ./planning { Plan, Purpose }
import ./problems { Refused }
import ./shelf { HalfBuilt, Shelf, Summary }

// `values` lists the value of each of the column's codes, in order. Several may have the same one.
pub data Column { name: Text, values: FileId? = none, value_count: Size = 0 }

pub type Catalog {
  pub columns: List<Column>,
  pub readonly base: List<PageFile> = [],
  pub history: History = Map(),
  pub readonly shelf: Shelf = Shelf.new(),
  pub readonly plan: Plan? = none,
  // These outlast the summaries that were measured.
  pub readonly real_sizes: Map<Columns, SummaryPages> = Map(),
  next_file: Size = 1,
  // The files that the last change gave up, until they've been removed, or the list of values that
  // a rename has yet to commit. It's none if the catalog is from a release that kept no such list.
  pub dropped: Map<FileId, Fingerprint>? = none,
}
  // A plan never has to guess the size of a summary that's finished.
  claim every summary in @shelf.finished { @real_sizes.get(summary.file.columns) == summary.pages }

  // The plan's targets fit in the allowance, so its move can't get stuck.
  claim if @plan is some(planned) { @shelf.can_reach(planned.targets) }

pub Catalog is Bytes { is_saved = true }

// A question is written as `name` or `name=value`, so a name can't have an equals sign.
fn is_column_name(name: Str) -> Bool {
  not name.is_blank() and not name.has('=') and not name.chars.any(c => c.is_unsafe_to_print())
}

pub fn Catalog.new(names: [Text]) -> Catalog {
  if not 1 <= names.size <= max_columns {
    fail Refused { message: "a table needs from 1 to {max_columns} columns" }
  }

  for at, name in names {
    if not is_column_name(name) {
      fail Refused { message: "\"{name}\" can't be a column's name" }
    }

    if names[..at].has(name) {
      fail Refused { message: "the column \"{name}\" is named twice" }
    }
  }

  Catalog { columns: names.map(name => Column { name }), dropped: Map() }
}

pub fn Catalog.find_column(self, name: Str) -> Int {
  @columns.find_where(column => column.name == name)
    else fail Refused { message: "the table has no \"{name}\" column" }
}

pub fn Catalog.names(self, columns: [Int]) -> List<Text> {
  columns.map(column => @columns[column].name)
}

pub fn Catalog.rows(self) -> Size { @base.sum(file => Int(file.records)) }

pub fn Catalog.base_pages(self) -> Pages { @base.sum(file => Int(file.pages())) }

pub fn Catalog.summary_layout(self, columns: Columns) -> Layout {
  // There's room for the code of each of the table's values, and for a group that has every row.
  claim result.code_widths.size == columns.size and every at, column in columns {
    fits(@columns[column].value_count - 1, result.code_widths[at])
  }

  claim fits(@base.sum(file => file.records), result.count_width)

  Layout.for_groups(columns.map(column => @columns[column].value_count), @rows())
}

// Returns none unless this summary has been built or measured since the rows last changed.
pub fn Catalog.known_outline(self, columns: Columns) -> Outline? {
  Outline { columns, pages: try @real_sizes.get(columns) }
}

// How often the questions that need just these columns were asked.
spec fn times_needed(asked: [MapEntry<Shape, Times>], needed: Columns) -> Int {
  asked.sum(entry => if entry.key.needs() == needed { entry.value } else { 0 })
}

// Merges the past questions that need the same columns.
pub fn Catalog.workload(self) -> Workload {
  // Each time that a question was asked counts once, under the columns that it needs.
  claim every shape, _ in @history {
    any demand in result.demands { demand.columns == shape.needs() }
  }

  claim result.demands.all_distinct(demand => demand.columns)
  claim every demand in result.demands {
    demand.times == times_needed(@history.entry_list(), demand.columns)
  }

  claim result.base_pages == @base_pages()

  var times = Map<Columns, Int>()
  spec asked = @history.entry_list()
  spec var done = 0
  for shape, count in @history {
    invariant 0 <= done <= asked.size and _rest.entry_list() == asked[done..]
    invariant every needed: Columns {
      (times.get(needed) else 0) == times_needed(asked[..done], needed)
    }

    times.get_or_insert(shape.needs(), 0) += count
    spec done += 1
  }

  demands = times.map((columns, total) => Demand { columns, times: total })
  Workload { demands, base_pages: @base_pages() }
}

// The files to read. `summary` is none if they're the base table's.
pub data Source { files: List<PageFile>, summary: Columns? = none }

pub fn Source.pages(self) -> Int { @files.sum(file => Int(file.pages())) }

pub fn Catalog.base_source(self) -> Source { Source { files: @base } }

// Says that `files` are those of the smallest finished summary that has the `needed` columns, or
// the base table's if there's none.
pub spec fn Catalog.is_best_source(self, files: [PageFile], needed: [Int]) -> Bool {
  if every summary in @shelf.finished { not covers(summary.file.columns, needed) } {
    return files == @base
  }

  any chosen in @shelf.finished {
    files == [chosen.file]
      and covers(chosen.file.columns, needed)
      and every other in @shelf.finished {
        if covers(other.file.columns, needed) { chosen.pages <= other.pages }
      }
  }
}

pub fn Catalog.source_for(self, needed: [Int]) -> Source {
  claim @is_best_source(result.files, needed)

  // It's named after what's read.
  claim if result.summary is some(named) {
    any chosen in @shelf.finished {
      result.files == [chosen.file] and named == chosen.file.columns
    }
  } else {
    every summary in @shelf.finished { not covers(summary.file.columns, needed) }
  }

  at = moves.smallest_suitable(@shelf.holdings().finished, needed) else return @base_source()
  file = @shelf.finished[at].file
  Source { files: [file], summary: file.columns }
}

pub fn Catalog.is_refreshing(self) -> Bool { @plan is some(planned) and planned.is_refresh() }

// Returns the summaries that are to outlast a change of rows, at their sizes so far.
pub fn Catalog.to_keep(self) -> List<Outline> {
  plan = @plan else return @shelf.holdings().finished
  if plan.has_to_choose() { plan.candidates } else { plan.targets }
}

// Other rows leave every summary out of date, along with the sizes that the plan rests on. So they
// all go, and the plan is to build the ones to keep again.
pub fn Catalog.change_rows(edit self, take base: List<PageFile>, is_deferred: Bool) {
  claim @base == base
  claim @shelf.finished.is_empty() and @shelf.half_built is none and @real_sizes.is_empty()

  // The move is to just the ones to keep, and gives none of them up yet.
  claim @to_keep() == (old self).to_keep()

  estimates = @to_keep()
  @plan = none
  @base = base
  @shelf.clear()
  @real_sizes.clear()
  @plan_refresh(@workload(), estimates, is_deferred)
}

// Plans to keep these summaries, in place of any earlier plan.
pub fn Catalog.plan_refresh(
  edit self,
  take workload: Workload,
  estimates: [Outline],
  is_deferred: Bool = false,
) {
  // They're all built, unless the table is empty or they don't fit at the sizes known so far.
  claim if @plan is some(planned) {
    planned.candidates == estimates.map(estimate => @known_outline(estimate.columns) else estimate)
      and if @rows() > 0 and planned.candidates.sum(summary => summary.pages) <= @shelf.allowance {
        planned.targets == planned.candidates
      } else {
        planned.targets.is_empty()
      }
  } else {
    every estimate in estimates { @shelf.has_finished(estimate.columns) }
  }

  candidates = estimates.map(estimate => @known_outline(estimate.columns) else estimate)
  all_fit = @rows() > 0 and candidates.sum(summary => Int(summary.pages)) <= @shelf.allowance
  targets = if all_fit { candidates } else { [] }
  purpose = if is_deferred { Purpose.deferred_refresh } else { Purpose.refresh }
  @start_plan(Plan { workload, candidates, targets, purpose })
}

// Returns the steps that lead to a choice among these summaries. An empty table has none to
// measure.
fn Catalog.steps_to_choose(self, candidates: [Outline]) -> List<Step> {
  if @rows() == 0 { return [:choose] }
  unmeasured = candidates.filter(summary => not @real_sizes.has(summary.columns))
  unmeasured.map(summary => Step.measure(summary.columns)) + [Step.choose]
}

pub fn Catalog.next_step(self) -> Step? {
  // A choice waits until every size has been measured.
  claim if result is :choose and @rows() > 0 and @plan is some(planned) {
    every summary in planned.candidates { @real_sizes.has(summary.columns) }
  }

  plan = try @plan
  if plan.has_to_choose() { return @steps_to_choose(plan.candidates)[0] }
  moves.next_step(@shelf.holdings(), plan.targets, @shelf.allowance)
}

pub fn Catalog.steps_to_come(self) -> List<Forecast> {
  plan = @plan else return []
  if plan.has_to_choose() {
    return @steps_to_choose(plan.candidates).map(step => Forecast { step })
  }

  moves.forecast(@shelf.holdings(), plan.targets, @shelf.allowance)
}

fn Catalog.close_finished_plan(edit self) {
  if @next_step() is none { @plan = none }
}

// Takes the place of any earlier plan.
pub fn Catalog.start_plan(edit self, take plan: Plan) {
  proved require @shelf.can_reach(plan.targets)

  @plan = plan
  @close_finished_plan()
}

// Says that the plan lets a summary of this size be built now.
pub spec fn Catalog.may_build(self, columns: Columns, pages: Int) -> Bool {
  @plan is some(planned)
    and sets_aside(planned.targets, columns, pages)
    and @shelf.has_room_for(pages)
    and not @shelf.has_finished(columns)
}

pub fn Catalog.pause_build(edit self, take summary: Summary, take last_group: List<Code>) {
  proved require @may_build(summary.file.columns, summary.pages)

  claim @shelf.half_built == HalfBuilt { summary, last_group }
    and @shelf.finished == old @shelf.finished

  @shelf.pause(summary, last_group)
}

pub fn Catalog.finish_build(edit self, take summary: Summary) {
  proved require @may_build(summary.file.columns, summary.pages)

  claim @shelf.half_built is none and @shelf.finished == old @shelf.finished + [summary]

  @real_sizes[summary.file.columns] = summary.pages
  @shelf.finish(summary)
  @close_finished_plan()
}

// Records the real size of a summary that isn't finished.
pub fn Catalog.record_size(edit self, real: Outline) {
  proved require not @shelf.has_finished(real.columns)

  @real_sizes[real.columns] = real.pages
}

pub fn Catalog.drop_summary(edit self, columns: Columns) {
  @shelf.remove([columns])
  @close_finished_plan()
}

// Drops these summaries, along with the plan.
pub fn Catalog.give_up(edit self, dropped: [Columns]) {
  claim @shelf.allowance == old @shelf.allowance
  claim @shelf.finished
    == (old @shelf.finished).filter(summary => not dropped.has(summary.file.columns))
  claim if @shelf.half_built is some(half) {
    old @shelf.half_built == half and not dropped.has(half.summary.file.columns)
  }

  @plan = none
  @shelf.remove(dropped)
}

// The plan goes too, as it was for the old allowance.
pub fn Catalog.set_allowance(edit self, allowance: Pages) {
  proved require @shelf.fits_in(allowance)

  @plan = none
  @shelf.set_allowance(allowance)
}

// Says that the two have the same rows, summaries, move, history and columns, but for which file
// lists this column's values.
pub spec fn Catalog.differs_only_in_values(self, other: Catalog, column: Int) -> Bool {
  identical(self, Catalog { ..other, columns: @columns, next_file: @next_file, dropped: @dropped })
    and @columns.size == other.columns.size
    and every at, own in @columns {
      own
        == if at == column {
          Column { ..other.columns[at], values: own.values }
        } else {
          other.columns[at]
        }
    }
}

pub fn Catalog.new_file(edit self, kind: FileKind) -> FileId {
  @next_file += 1
  FileId { kind, number: @next_file - 1 }
}

// Says whether an interrupted change could have left this file, as one of these `leftovers`.
pub fn Catalog.may_have_left(self, id: FileId, leftovers: Set<FileId>) -> Bool {
  // A release that kept no list may have dropped any file but one of rows.
  if id.number < @next_file { return @dropped?.has(id) else (id.kind != :rows) }

  // A build makes one file. A change of rows numbers its files in turn, and its rows come first.
  if id.number == @next_file { return id.kind != :values }
  follows_rows = leftovers.has(FileId { kind: :rows, number: id.number - 1 })
  match id.kind {
    :rows => follows_rows
    :values => follows_rows or leftovers.has(FileId { kind: :values, number: id.number - 1 })
    :summary => false
  }
}

// Earlier releases made a summary's file before they wrote to it. Says whether one of those could
// have been killed just then, with this file.
pub fn Catalog.may_have_left_empty(self, id: FileId) -> Bool {
  @dropped is none
    and id == FileId { kind: :summary, number: @next_file }
    and @shelf.half_built is none
    and @next_step() is :build(_)
}

pub fn Catalog.new_summary_file(edit self, columns: Columns) -> PageFile {
  id = @new_file(:summary)
  PageFile { id, columns, layout: @summary_layout(columns), records: 0 }
}

// Says that the file with this name has some of the table's rows or values, or a summary.
pub spec fn Catalog.needs_file(self, name: Str) -> Bool {
  (any file in @base { file.id.name() == name })
    or (any column in @columns { column.values is some(id) and id.name() == name })
    or (any summary in @shelf.finished { summary.file.id.name() == name })
    or (@shelf.half_built is some(half) and half.summary.file.id.name() == name)
}

pub fn Catalog.files(self) -> List<FileId> {
  claim every file in @base { result.has(file.id) }
  claim every column in @columns {
    if column.values is some(id) { result.has(id) }
  }

  claim every summary in @shelf.finished { result.has(summary.file.id) }
  claim if @shelf.half_built is some(half) { result.has(half.summary.file.id) }

  @columns.filter_map(column => column.values)
    + @base.map(file => file.id)
    + @shelf.all().map(summary => summary.file.id)
}

// Adds a checksum to the contents of a file that's written whole.
pub fn sealed(take contents: List<u8>) -> List<u8> {
  contents.put_le32(crc.crc32c(0, contents))
  contents
}

// Returns what was sealed, or none if it's damaged.
pub fn unsealed(file: [u8]) -> [u8]? {
  contents = try file.slice(0, file.size - 4)
  if file.le32(contents.size) == crc.crc32c(0, contents) { contents } else { none }
}
