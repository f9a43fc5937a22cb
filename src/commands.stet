// Each command opens the store, and returns what to print. The store is closed by then, so a slow
// reader of the output holds nobody up.
import io
import ./counting
import ./history
import ./loading
import ./questions
import ./report
import ./sizing
import ./store

pub fn load(folder: Path, file: Path?) -> Text {
  var opened = store.open_to_edit(folder)
  rows = loading.load(edit opened, io.reader_or_stdin(file))
  "Loaded {rows.with_noun("row")}.\n"
}

pub fn count(folder: Path, words: [Text], is_recorded: Bool) -> Text {
  var opened = if is_recorded { store.open_to_edit(folder) } else { store.open_to_read(folder) }
  question = questions.parse(opened.catalog, words)
  answer = counting.answer(opened, opened.catalog.base, question)
  if is_recorded {
    opened.change((edit catalog) => history.record(edit catalog.history, question, 1))
  }

  answer
}

pub fn add_history(folder: Path, file: Path?) {
  // The log is read first, in case it's piped from a command on the same store.
  log = io.reader_or_stdin(file).read_all()
  var opened = store.open_to_edit(folder)
  opened.change((edit catalog) => history.record_log(edit catalog, log))
}

pub fn clear_history(folder: Path) {
  var opened = store.open_to_edit(folder)
  opened.change((edit catalog) => catalog.history.clear())
}

pub fn sizes(folder: Path) -> Text {
  opened = store.open_to_read(folder)
  report.sizes(opened.catalog, sizing.candidates(opened, opened.catalog.base_pages()))
}
