// What a user can ask: a count of the rows, split by some columns and filtered on others.
import ./catalog { Catalog }
import ./problems { Refused }

// Keeps the rows that have any of these values.
pub data Filter { column: Int, values: List<Text> }

pub data Question { by: List<Int> = [], filters: List<Filter> = [] }

// Reads words such as `term level=graduate`.
pub fn parse(catalog: Catalog, words: [Text]) -> Question {
  var question = Question {}
  for word in words {
    (name, wanted) = word.cut('=')
    column = catalog.find_column(name)
    if wanted is some(value) {
      question.add_filter(column, value)
    } else if question.by.has(column) {
      fail Refused { message: "the column \"{name}\" is named twice" }
    } else {
      question.by.push(column)
    }
  }

  question
}

// Reads words such as `term=fall`, which say what rows to remove.
pub fn parse_filters(catalog: Catalog, words: [Text]) -> List<Filter> {
  if words.is_empty() {
    fail Refused { message: "name at least one filter, as COLUMN=VALUE" }
  }

  if words.first_where(word => not word.has('=')) is some(word) {
    fail Refused { message: "\"{word}\" isn't a filter; write COLUMN=VALUE" }
  }

  parse(catalog, words).filters
}

fn Question.add_filter(edit self, column: Int, value: Str) {
  match @filters.find_where(filter => filter.column == column) {
    some(at) => @filters[at].values.push(value)
    none => @filters.push(Filter { column, values: [value] })
  }
}

pub fn Question.filtered_columns(self) -> List<Int> { @filters.map(filter => filter.column) }

// The columns that it's split by, and then those that it's filtered on.
pub fn Question.columns(self) -> List<Int> { @by + @filtered_columns() }
