// Sets of the table's columns.

// The columns' positions in the table, in rising order.
pub type Columns = List<Int>

pub fn all(count: Size) -> Columns { List.filled_by(count, position => position) }

pub fn of(positions: [Int]) -> Columns {
  var columns = positions.sorted()
  columns.dedup()
  columns
}

pub fn union(first: [Int], second: [Int]) -> Columns { of(first + second) }

// Says whether a summary with the columns `held` can answer a question about those in `needed`.
pub fn covers(held: [Int], needed: [Int]) -> Bool {
  claim result == every column in needed { held.has(column) }

  needed.all(column => held.has(column))
}

// Says where each of the `needed` columns is among those `held`.
pub fn positions(held: [Int], needed: [Int]) -> List<Int> {
  require covers(held, needed)

  needed.map(column => held.find(column) else panic("every needed column is held"))
}
