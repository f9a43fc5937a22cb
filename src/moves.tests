// Summaries are written as their columns' letters, such as "ab".
fn lettered(letters: Str) -> Columns { letters.bytes.map(letter => Int(letter - 'a')) }

fn letters(columns: Columns) -> Text { columns.map(column => "{Char(u8(column) + 'a')}").join("") }

fn outlines(sized: [(Str, picking.SummaryPages)]) -> List<Outline> {
  sized.map(((name, pages)) => Outline { columns: lettered(name), pages })
}

fn move(
  from: [(Str, picking.SummaryPages)],
  to: [(Str, picking.SummaryPages)],
  allowance: Pages,
  half_built: Str? = none,
) -> Text {
  held = Holdings { finished: outlines(from), half_built: half_built.map(name => lettered(name)) }
  forecast(held, outlines(to), allowance)
    .map(next => match next.step {
      :build(target) =>
        "{letters(target.columns)}<{next.source.map(each => letters(each)) else "base"}"
      :drop(columns) => "-{letters(columns)}"
      :measure(_) | :choose => panic("the targets are given")
    })
    .join(" ")
}

test "each summary is built from the smallest suitable one" {
  expect move([], [("a", 1), ("ab", 5), ("abc", 20), ("ac", 3), ("d", 1)], 30)
    == "abc<base ab<abc ac<abc a<ac d<base"
}

test "an unwanted summary feeds builds before it's dropped, if there's room" {
  expect move([("abc", 20)], [("ab", 5)], 25) == "ab<abc -abc"
  expect move([("abc", 20)], [("ab", 5)], 24) == "-abc ab<base"
  expect move([("abc", 20), ("d", 5)], [("ab", 5)], 25) == "-d ab<abc -abc"
}

test "a summary that's still wanted is left alone" {
  expect move([("ab", 5), ("c", 1)], [("ab", 5)], 6) == "-c"
  expect move([("ab", 5)], [("ab", 5)], 5) == ""
}

test "a half-built summary is finished first, or else dropped first" {
  expect move([], [("ab", 5), ("a", 1)], 6, half_built: "a") == "a<base ab<base"
  expect move([], [("a", 1)], 6, half_built: "ab") == "-ab a<base"
}

data Lot { pages: Int where 1 <= it <= 9, is_held: Bool, is_wanted: Bool }

test "any move ends at its targets, and stays within the allowance" (lots: [Lot; 8], slack: u8) {
  all = List.filled_by(8, n => Outline {
    columns: columns.all(3).filter(column => ((n >> column) & 1) == 1),
    pages: lots[n].pages,
  })

  var held = columns.all(8).filter(n => lots[n].is_held).map(n => all[n])
  targets = columns.all(8).filter(n => lots[n].is_wanted).map(n => all[n])
  allowance =
    max(held.sum(each => Int(each.pages)), targets.sum(each => Int(each.pages))) + slack % 4
  for next in forecast(Holdings { finished: held }, targets, allowance) {
    match next.step {
      :build(target) => held.push(target)
      :drop(gone) => {
        expect not includes(targets, gone)
        held.retain(each => each.columns != gone)
      }
      :measure(_) | :choose => panic("the targets are given")
    }

    expect held.sum(each => Int(each.pages)) <= allowance
  }

  expect held.size == targets.size and targets.all(target => held.has(target))
}
