// The questions that have been asked, and how often.
import shlex
import ./catalog { Catalog }
import ./columns { Columns }
import ./problems { Refused }
import ./questions { Question }

const max_times = 1_000_000_000_000

pub type Times = Int where 1 <= it <= max_times

// A question without its filters' values, which don't change how much it reads.
pub data Shape { by: Columns, filtered: Columns }

pub type History = Map<Shape, Times>

pub fn Shape.needs(self) -> Columns {
  claim every column: Int {
    result.has(column) == (@by.has(column) or @filtered.has(column))
  }

  columns.union(@by, @filtered)
}

// The shape as it would be typed, with a ? for each filter's values.
pub fn Shape.words(self, catalog: Catalog) -> List<Text> {
  catalog.names(@by).map(name => shlex.quote(name))
    + catalog.names(@filtered).map(name => "{shlex.quote(name)}=?")
}

pub fn record(edit history: History, question: Question, times: Times) {
  shape = Shape { by: columns.of(question.by), filtered: columns.of(question.filtered_columns()) }
  history[shape] = Times.of((history.get(shape) else 0) + times) else fail Refused {
    message: "a question can't be recorded over {max_times.with_commas()} times",
  }
}

fn record_line(edit catalog: Catalog, line: Str) {
  words = shlex.split(line) else fail Refused { message: "a quote isn't closed" }
  times = words.first()?.to_int() else fail Refused { message: "it has to start with a number" }
  if not 1 <= times <= max_times {
    fail Refused { message: "the number has to be from 1 to {max_times.with_commas()}" }
  }

  question = questions.parse(catalog, words[1..])
  record(edit catalog.history, question, times)
}

// Records lines such as `40 term level=graduate`, which is how often, and then the question.
pub fn record_log(edit catalog: Catalog, log: [u8]) {
  text = log.utf8() else fail Refused { message: "the history isn't UTF-8" }
  for index, line in text.trim_prefix("\u{feff}").lines() {
    if line.is_blank() or line.trim_start().starts_with("#") { continue }
    record_line(edit catalog, line) catch e {
      fail Refused { message: "line {index + 1}: {e.message}" }
    }
  }
}

// Returns the history as `record_log` reads it, with the commonest questions first.
pub fn as_log(catalog: Catalog) -> Text {
  entries = catalog.history.entry_list().sorted_by(entry => -entry.value)
  entries.map(entry => (["{entry.value}"] + entry.key.words(catalog)).join(" ") + "\n").join("")
}
