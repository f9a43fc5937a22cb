// Each command opens the store, and returns what to print. None waits for its input or its output
// while the store is open, since the other end of the pipe may be waiting for the store.
import cli
import io
import settings
import ./building
import ./counting
import ./history
import ./loading
import ./moves
import ./pages { page_size }
import ./picking { Outline, SummaryPages }
import ./planning
import ./problems { Refused, Unsound }
import ./questions
import ./renaming
import ./report
import ./sizing
import ./store { Store }

const ended_by_another = "Another command ended the move.\n"

pub data ChangeOptions {
  defer: Bool,  // leave the summaries to `apply`, or to the next change of rows
}

pub ChangeOptions is cli.Cli

// What to tell of a change of rows, and the summaries that it leaves to bring up to date.
data Changed { lines: Text, to_keep: List<Outline> }

fn Changed.new(opened: Store, rows: Int, take lines: Text) -> Changed {
  Changed { lines, to_keep: if rows > 0 { opened.catalog.to_keep() } else { [] } }
}

// Opens the store once all of the file is there to be read, and makes a change with it.
fn change_with_file<E>(
  folder: Path,
  file: Path?,
  change: fn(edit Store, take io.Reader) -> Changed fails E,
) -> Changed {
  input = io.reader_or_stdin(file)
  if input.size() is not none {
    var opened = store.open_to_edit(folder)
    return change(edit opened, input)
  }

  spooled = store.spool(folder, input)
  var opened = store.open_to_edit(folder)
  change(edit opened, spooled.reader())
}

pub fn load<E>(folder: Path, file: Path?, options: ChangeOptions, tell: fn(Str) fails E) -> Text {
  changed = change_with_file(folder, file, (edit opened, take input) => {
    rows = loading.load(edit opened, input, options.defer)
    Changed.new(opened, rows, report.loaded(rows))
  })

  tell_and_refresh(folder, changed, options, tell)
}

pub fn remove<E>(
  folder: Path,
  words: [Text],
  options: ChangeOptions,
  tell: fn(Str) fails E,
) -> Text {
  changed = {
    var opened = store.open_to_edit(folder)
    filters = questions.parse_filters(opened.catalog, words)
    rows = loading.remove(edit opened, filters, options.defer)
    Changed.new(opened, rows, report.removed(rows))
  }

  tell_and_refresh(folder, changed, options, tell)
}

pub fn replace<E>(
  folder: Path,
  file: Path?,
  words: [Text],
  options: ChangeOptions,
  tell: fn(Str) fails E,
) -> Text {
  _ = questions.parse_filters(store.read(folder), words)  // A mistake is refused before the wait.
  changed = change_with_file(folder, file, (edit opened, take input) => {
    filters = questions.parse_filters(opened.catalog, words)
    (removed, added) = loading.replace(edit opened, input, filters, options.defer)
    Changed.new(opened, removed + added, report.removed(removed) + report.loaded(added))
  })

  tell_and_refresh(folder, changed, options, tell)
}

// What a change of rows tells of a step of its move, and the summaries that are then still to keep.
data Refreshed { lines: Text, to_keep: List<Outline>, is_last: Bool }

// Another command may have ended the move, or planned one of its own, which is left to `apply`.
fn take_refresh_step(folder: Path, to_keep: [Outline]) -> Refreshed {
  var opened = store.open_to_edit(folder)
  if not opened.catalog.is_refreshing() {
    finished = opened.catalog.shelf.holdings().finished
    is_cut_short = not moves.apart_from(to_keep, finished).is_empty()
    lines = if is_cut_short { ended_by_another } else { "" }
    return Refreshed { lines, to_keep: finished, is_last: true }
  }

  progress = building.take_step(edit opened, building.usual_step_pages)
  Refreshed {
    lines: if progress is :dropped(given_up) {
      report.dropped(opened.catalog, given_up)
    } else {
      ""
    },
    to_keep: opened.catalog.to_keep(),
    is_last: opened.catalog.plan is none,
  }
}

// Tells of a change of rows at once, and then takes the move that it planned, unless that's
// deferred.
fn tell_and_refresh<E>(
  folder: Path,
  changed: Changed,
  options: ChangeOptions,
  tell: fn(Str) fails E,
) -> Text {
  tell(changed.lines)
  if changed.to_keep.is_empty() { return "" }
  if options.defer { return "Run `apply` to bring the summaries up to date.\n" }

  var to_keep = changed.to_keep
  loop {
    // A refusal would say that nothing has changed.
    step = take_refresh_step(folder, to_keep) catch Refused(refused) {
      fail Unsound { messages: [refused.message] }
    }

    if not step.lines.is_empty() { tell(step.lines) }
    if step.is_last { return report.up_to_date(step.to_keep.size) }
    to_keep = step.to_keep
  }
}

pub fn rename(folder: Path, column: Str, from: Text, to: Text) -> Text {
  var opened = store.open_to_edit(folder)
  report.renamed(renaming.rename(edit opened, opened.catalog.find_column(column), from, to))
}

pub data CountOptions {
  base: Bool,       // read the base table, even if a summary would do
  explain: Bool,    // say on standard error what was read
  no_record: Bool,  // leave this question out of the history
}

pub CountOptions is cli.Cli

pub fn count(folder: Path, words: [Text], options: CountOptions) -> Text {
  (answer, explanation) = answer_and_explain(folder, words, options)
  if options.explain { io.print_error(explanation) }
  answer
}

fn answer_and_explain(folder: Path, words: [Text], options: CountOptions) -> (Text, Text) {
  claim before Store.scan(scanned, read, needed, _) {
    if options.base {
      read == scanned.catalog.base
    } else {
      scanned.catalog.is_best_source(read, needed)
    }
  }

  var opened = if options.no_record {
    store.open_to_read(folder)
  } else {
    store.open_to_edit(folder)
  }

  question = questions.parse(opened.catalog, words)
  source = if options.base {
    opened.catalog.base_source()
  } else {
    opened.catalog.source_for(question.columns())
  }

  answer = counting.answer(opened, source.files, question)
  if not options.no_record {
    opened.change((edit catalog) => history.record(edit catalog.history, question, 1))
  }

  (answer, report.explanation(opened.catalog, source))
}

pub fn add_history(folder: Path, file: Path?) {
  // The log is read first, in case it's piped from a command on the same store.
  log = io.reader_or_stdin(file).read_all()
  var opened = store.open_to_edit(folder)
  opened.change((edit catalog) => history.record_log(edit catalog, log))
}

pub fn clear_history(folder: Path) {
  var opened = store.open_to_edit(folder)
  opened.change((edit catalog) => catalog.history.clear())
}

pub fn sizes(folder: Path, max_unions: Size) -> Text {
  opened = store.open_to_read(folder)
  candidates = sizing.candidates(opened, opened.catalog.base_pages(), max_unions)
  report.sizes(opened.catalog, candidates.outlines) + report.limit_warning(candidates)
}

pub fn allow(folder: Path, size: Str) -> Text {
  bytes = settings.SizeBase.binary.parse_size(size)
    else fail Refused { message: "\"{size}\" isn't a size, such as 500K or 2G" }
  allowance = bytes / page_size
  var opened = store.open_to_edit(folder)
  dropped = planning.set_allowance(edit opened, allowance)
  report.dropped(opened.catalog, dropped)
    + "The allowance is {allowance.with_noun("page")} of {page_size.with_commas()} bytes.\n"
}

pub fn plan(folder: Path, max_unions: Size) -> Text {
  var opened = store.open_to_edit(folder)
  candidates = sizing.candidates(opened, opened.catalog.shelf.allowance, max_unions)
  picks = planning.make_plan(edit opened, candidates.outlines)
  report.plan(opened.catalog, picks) + report.limit_warning(candidates)
}

// What `apply` tells of a step, and whether that step ended the move.
data Taken { line: Text, is_last: Bool }

// Returns none if there's no plan.
fn take_step(folder: Path, step_pages: SummaryPages) -> Taken? {
  var opened = store.open_to_edit(folder)
  progress = try building.take_step(edit opened, step_pages)
  Taken { line: report.progress(opened.catalog, progress), is_last: opened.catalog.plan is none }
}

// Passes each step's line to `tell` as soon as that step is durable. Other commands may run between
// the steps.
pub fn apply<E>(
  folder: Path,
  max_steps: Int?,
  step_pages: SummaryPages,
  tell: fn(Str) fails E,
) -> Text {
  var steps = 0
  while max_steps != steps {
    taken = take_step(folder, step_pages) else {
      if steps > 0 { return ended_by_another }
      return "There's no move to make. `plan` starts one.\n"
    }

    tell(taken.line)
    if taken.is_last { return "The move is over.\n" }
    steps += 1
  }

  "The move isn't over. Run `apply` to carry on.\n"
}

pub fn repair(folder: Path) -> Text {
  // Nothing is removed from a store whose table can't be trusted, not even a leftover.
  claim before store.open_to_edit(_) { Store.check_table returned _ }

  store.open_to_read(folder).check_table()
  var opened = store.open_to_edit(folder)
  dropped = building.drop_damaged(edit opened)
  if dropped.is_empty() { return "Every summary matches the base table.\n" }
  report.dropped(opened.catalog, dropped) + "The others match the base table. Run `plan` again.\n"
}
