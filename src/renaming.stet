// Renames one of a column's values. Rows and summaries hold only codes, so all that changes is the
// column's list of values.
import system
import ./problems { Refused }
import ./questions { Filter }
import ./removing
import ./store { Store }

// Gives the value `to` to every row that has `from` in this column, and returns how many there are.
pub fn rename(edit store: Store, column: Int, from: Text, to: Text) -> Int {
  // Each code that had `from` gets `to`, and every other keeps its value.
  claim before Store.replace_values(_, changed, renamed) {
    last Store.read_values(_, source) returned listed
      and source == column
      and changed == column
      and renamed == listed.map(value => if value == from { to } else { value })
  }

  // It's committed just if it tells of some rows, and their value changes.
  claim if succeeds {
    (Store.replace_values returned _) == (result > 0 and from != to)
  }

  claim never uses files except [files.read, Store.replace_values]

  rows = removing.find(store, [Filter { column, values: [from] }]).rows()
  if rows == 0 or from == to { return rows }

  // An argument's stray bytes are escaped, and a count would print the escapes.
  if system.raw_name_bytes(to).utf8() is none {
    fail Refused { message: "the new value isn't valid UTF-8" }
  }

  var values = store.read_values(column)
  for edit value in values {
    if value == from { value = to }
  }

  store.replace_values(column, values)
  rows
}
