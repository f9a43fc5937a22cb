// Carries out the plan, one durable step at a time.
import ./columns { Columns }
import ./files { PageFile }
import ./groups { Key }
import ./pages { PageAddress, PageWriter, page_size }
import ./picking { Outline, SummaryPages }
import ./planning
import ./shelf { Summary }
import ./store { Store }
import ./window { Batch, Window }

pub const usual_step_pages = 1024

// What a step did. A `source` of none is the base table.
pub type Progress =
  | wrote(target: Outline, pages_so_far: Int, source: Columns?)
  | finished(summary: Outline, source: Columns?)
  | outgrew(target: Outline, real_pages: Int)
  | measured(summary: Outline)
  | dropped(List<Columns>)

// Returns the first `limit` groups that follow `after`.
fn next_groups(
  store: Store,
  source: [PageFile],
  columns: Columns,
  after: Key?,
  limit: Int,
) -> Batch {
  claim before Window.finish(window) { window.after == after and window.limit == limit }
  claim if succeeds { last Window.finish returned batch and batch == result }

  var window = Window.new(after, limit)
  store.scan(source, columns, (key, count) => {
    invariant window.after == after and window.limit == limit

    window.add(key, count)
  })

  window.finish()
}

fn count_groups_after(
  store: Store,
  source: [PageFile],
  columns: Columns,
  batch: Batch,
  limit: Int,
) -> Int {
  var count = 0, after = batch.resume_after()
  while after is not none {
    next = next_groups(store, source, columns, after, limit)
    count += next.groups.size
    after = next.resume_after()
  }

  count
}

// Returns the pages that come next in a file, which has to end with a full page.
fn encode(file: PageFile, batch: Batch) -> List<u8> {
  require file.records % file.layout.records_per_page() == 0
  claim file.layout.file_has(result, batch.groups)
  claim (file.records + batch.groups.size).ceil_div(file.layout.records_per_page()) * page_size
    == file.records.ceil_div(file.layout.records_per_page()) * page_size + result.size

  var writer =
    PageWriter.new(file.layout, PageAddress { file: file.id.number, number: file.pages() })
  for at, group in batch.groups {
    invariant writer.layout == file.layout and writer.records() == batch.groups[..at]

    writer.add(group.key, group.count)
  }

  writer.finish()
}

fn build_step(edit store: Store, target: Outline, step_pages: SummaryPages) -> Progress {
  proved require store.catalog.may_build(target.columns, target.pages)
  proved require if store.catalog.shelf.half_built is some(half) {
    half.summary.file.columns == target.columns
  }

  // A build reads nothing but the smallest suitable finished summary, or else the base table.
  claim before Store.scan(scanned, read, needed, _) {
    needed == target.columns and scanned.catalog.is_best_source(read, needed)
  }

  claim never uses files except [Store.scan, Store.commit, Store.commit_summary_pages]

  // A step writes the groups that follow the last one so far, and the next step will start where
  // it ends. So the steps meet as `groups.steps_join` needs them to.
  claim before Store.commit_summary_pages(_, next, summary, pages) {
    any next_groups(_, _, _, after, _) returned batch {
      after == (old store).catalog.shelf.half_built?.last_group
        and next.shelf.half_built?.last_group == batch.resume_after()
        and summary.file.columns == target.columns
        and summary.file.records
          == ((old store).catalog.shelf.half_built?.summary.file.records else 0) + batch.groups.size
        and summary.file.layout.file_has(pages, batch.groups)
    }
  }

  // Its pages go just after those so far.
  claim before Store.commit_summary_pages(_, _, summary, pages) {
    if (old store).catalog.shelf.half_built is some(half) {
      summary.file.id == half.summary.file.id
        and summary.file.layout == half.summary.file.layout
        and pages.size == (summary.pages - half.summary.pages) * page_size
    } else {
      pages.size == summary.pages * page_size
    }
  }

  var catalog = copy store.catalog
  resumed = store.catalog.shelf.half_built
  var file = if resumed is some(half) {
    half.summary.file
  } else {
    catalog.new_summary_file(target.columns)
  }

  // The groups are the same from any source, so a build can resume from a different one.
  source = store.catalog.source_for(target.columns)
  limit = step_pages * file.layout.records_per_page()
  batch = next_groups(store, source.files, target.columns, resumed?.last_group, limit)
  new_pages = encode(file, batch)
  file.records += batch.groups.size

  // Only the estimate's pages have been set aside, so nothing is written past them.
  if file.pages() > target.pages {
    groups = file.records + count_groups_after(store, source.files, target.columns, batch, limit)
    real = Outline { columns: target.columns, pages: file.layout.pages_for(groups) }
    is_refresh = store.catalog.is_refreshing()
    store.change((edit unwritten) => planning.correct_size(edit unwritten, real))
    return if is_refresh { :measured(real) } else { :outgrew(target, real.pages) }
  }

  summary = Summary.new(file)
  prove if resumed is some(half) {
    half.summary.pages
      == half.summary.file.records.ceil_div(half.summary.file.layout.records_per_page())
  }

  prove summary.pages * page_size == (resumed?.summary.pages else 0) * page_size + new_pages.size
  if batch.resume_after() is some(last_group) {
    catalog.pause_build(summary, last_group)
    store.commit_summary_pages(catalog, summary, new_pages)
    return :wrote(target, summary.pages, source.summary)
  }

  catalog.finish_build(summary)
  store.commit_summary_pages(catalog, summary, new_pages)
  :finished(summary.outline(), source.summary)
}

// Finds the real size of a summary that isn't finished, without building it.
fn measure(edit store: Store, columns: Columns, step_pages: SummaryPages) -> Outline {
  proved require not store.catalog.shelf.has_finished(columns)

  claim before Store.scan(scanned, read, needed, _) {
    needed == columns and scanned.catalog.is_best_source(read, needed)
  }

  source = store.catalog.source_for(columns)
  layout = store.catalog.summary_layout(columns)
  limit = step_pages * layout.records_per_page()
  batch = next_groups(store, source.files, columns, none, limit)
  groups = batch.groups.size + count_groups_after(store, source.files, columns, batch, limit)
  real = Outline { columns, pages: layout.pages_for(groups) }
  store.change((edit catalog) => planning.correct_size(edit catalog, real))
  real
}

// Works a summary out again from the base table, and says whether its file has those very pages.
fn matches_base(store: Store, summary: Summary) -> Bool {
  var done = PageFile { ..summary.file, records: 0 }, after: Key? = none
  while done.records < summary.file.records {
    limit =
      min(usual_step_pages * done.layout.records_per_page(), summary.file.records - done.records)
    batch = next_groups(store, store.catalog.base, done.columns, after, limit)
    if batch.groups.size < limit
        or not store.has_pages(done.id, done.pages(), encode(done, batch)) {
      return false
    }

    done.records += limit
    after = batch.groups[limit - 1].key
  }

  true
}

// Says whether a summary's file is longer than any step could have made it. An interrupted one may
// have added to a half-built summary, as far as the room that the finished ones leave.
fn has_grown(store: Store, summary: Summary) -> Bool {
  shelf = store.catalog.shelf
  is_half_built = shelf.half_built?.summary == summary
  room = if is_half_built { shelf.allowance - shelf.finished_pages() } else { summary.pages }
  store.is_longer_than(summary.file.id, room)
}

// Drops each summary that has grown or doesn't match the base table, and returns those.
pub fn drop_damaged(edit store: Store) -> List<Columns> {
  damaged = store.catalog.shelf.all()
    .filter(summary => has_grown(store, summary) or not matches_base(store, summary))
    .map(summary => summary.file.columns)
  for columns in damaged { drop(edit store, columns) }
  damaged
}

fn drop(edit store: Store, columns: Columns) {
  store.change((edit catalog) => catalog.drop_summary(columns))
}

// Takes the plan's next step, which writes at most `step_pages`. Returns none if there's no plan.
pub fn take_step(edit store: Store, step_pages: SummaryPages) -> Progress? {
  // A move goes by the history as it was when it started.
  if store.catalog.plan?.purpose == :deferred_refresh {
    store.change((edit catalog) => catalog.plan_refresh(catalog.workload(), catalog.to_keep()))
  }

  match try store.catalog.next_step() {
    :build(target) => build_step(edit store, target, step_pages)
    :drop(columns) => {
      drop(edit store, columns)
      :dropped([columns])
    }
    :measure(columns) => :measured(measure(edit store, columns, step_pages))
    :choose => {
      var catalog = copy store.catalog
      given_up = planning.choose(edit catalog)
      store.commit(catalog)
      :dropped(given_up)
    }
  }
}
