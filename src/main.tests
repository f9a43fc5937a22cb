import server/scenarios { run_command }
import ./helpers {
  as_csv, campus_rows, names, plan_with_wrong_estimates, run, summary_pages_on_disk, with_machine,
  with_store,
}

test "help is printed, and a wrong command line exits with 2" with scenarios {
  with_machine(() => {
    expect run_command("--help").stdout.contains("usage")
    expect run_command("db dance").exit_code == 2
    expect run_command("db apply --step-pages 0").exit_code == 2
  })
}

// How a question uses a column. A filter keeps the values numbered 1 and 2.
type Use = unused | split | filtered | both
type Asked = [Use; 4]

fn words(question: Asked) -> Text {
  var text = ""
  for column, name in names {
    if question[column] is :split | :both { text.add(" {name}") }
    if question[column] is :filtered | :both {
      text.add(" {name}={name[..1]}1 {name}={name[..1]}2")
    }
  }

  text
}

// Works out the answer from the rows themselves, with none of the engine's code.
fn model_answer(rows: [List<Text>], question: Asked) -> Text {
  split = [0, 1, 2, 3].filter(column => question[column] is :split | :both)
  filtered = [0, 1, 2, 3].filter(column => question[column] is :filtered | :both)
  var counts = Map<Text, Int>()
  if split.is_empty() { counts[""] = 0 }
  for row in rows {
    if filtered.all(column => row[column][1..] is "1" | "2") {
      counts.increment(split.map(column => "{row[column]},").join(""))
    }
  }

  heading = split.map(column => "{names[column]},").join("")
  "{heading}count\n" + counts.map((group, count) => "{group}{count}\n").sorted().join("")
}

type Small = Int where 1 <= it <= 12

// A removal or a replacement is of the rows that have the value numbered 1 or 2 in this column.
type Position = Int where 0 <= it <= 3
type Change = load | remove(Position) | replace(Position)

// Makes the change in the store, and in the model's rows.
fn Change.make(self, edit rows: List<List<Text>>, seed: Int, option: Str) {
  var command = "load -", more = campus_rows(300, seed: seed), told = ""
  if self is :remove(column) | :replace(column) {
    name = names[column]
    filters = "{name}={name[..1]}1 {name}={name[..1]}2"
    command = if self is :remove(_) { "remove {filters}" } else { "replace - {filters}" }
    more.retain(row => self is :replace(_) and row[column][1..] is "1" | "2")
    told = "Removed {rows.count(row => row[column][1..] is "1" | "2").with_noun("row")}.\n"
    rows.retain(row => row[column][1..] is not "1" | "2")
  }

  if not more.is_empty() { told.add("Loaded {more.size.with_noun("row")}.\n") }
  expect run("{command} {option}", as_csv(more)).starts_with(told)
  rows.extend(more)
}

// Of the values numbered 0 to 3, the filters keep two, and no loaded row has the level l3.
type Number = Int where 0 <= it <= 3
data Rename { column: Position, from: Number, to: Number }

fn Rename.make(self, edit rows: List<List<Text>>) {
  name = names[@column]
  (from, to) = ("{name[..1]}{@from}", "{name[..1]}{@to}")
  renamed = rows.count(row => row[@column] == from)
  expect run("rename {name} {from} {to}") == "Renamed {renamed.with_noun("row")}.\n"
  for edit row in rows {
    if row[@column] == from { row[@column] = to }
  }
}

// One round of a store's life: its rows may change, and its history and allowance do. Values may be
// renamed in the middle of its move.
data Round {
  change: Change?,
  defers: Bool,
  forgets: Bool,
  asked: [(Asked, Small); 3],
  allowance: Small,
  wrong_estimate: Small?,
  steps: Small,
  step_pages: Int where 1 <= it <= 2,
  renames: [Rename?; 3],
}

test "every count matches a model, and the files fit the allowance" (rounds: [Round; 3])
    with scenarios {
  set_time_limit(120s)
  with_store(() => {
    var rows = campus_rows(4000), allowance = 0
    run("load -", as_csv(rows))
    for number, round in rounds {
      if round.change is some(change) {
        change.make(edit rows, number + 2, if round.defers { "--defer" } else { "" })
        expect summary_pages_on_disk() <= allowance
        for (question, _) in round.asked {
          expect run("count{words(question)} --no-record") == model_answer(rows, question)
        }
      }

      allowance = round.allowance
      run("allow {round.allowance * 4}K")
      expect summary_pages_on_disk() <= round.allowance
      if round.forgets { run("history clear") }
      run(
        "history add -",
        round.asked.map(((question, times)) => "{times}{words(question)}\n").join(""),
      )
      if round.wrong_estimate is some(pages) {
        plan_with_wrong_estimates(pages % 3 + 1)
      } else {
        run("plan")
      }

      run("apply --steps {round.steps} --step-pages {round.step_pages}")
      for rename in round.renames.filter_map(rename => rename) { rename.make(edit rows) }
      expect summary_pages_on_disk() <= round.allowance
      for (question, _) in round.asked {
        expect run("count{words(question)}") == model_answer(rows, question)
      }
    }
  })
}
