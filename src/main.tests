import server/scenarios { run_command }
import ./helpers {
  as_csv, campus_rows, names, plan_with_wrong_estimates, run, summary_pages_on_disk, with_machine,
  with_store,
}

test "help is printed, and a wrong command line exits with 2" with scenarios {
  with_machine(() => {
    expect run_command("--help").stdout.contains("usage")
    expect run_command("db dance").exit_code == 2
    expect run_command("db apply --step-pages 0").exit_code == 2
  })
}

// How a question uses a column. A filter keeps the values numbered 1 and 2.
type Use = unused | split | filtered | both
type Asked = [Use; 4]

fn words(question: Asked) -> Text {
  var text = ""
  for column, name in names {
    if question[column] is :split | :both { text.add(" {name}") }
    if question[column] is :filtered | :both {
      text.add(" {name}={name[..1]}1 {name}={name[..1]}2")
    }
  }

  text
}

// Works out the answer from the rows themselves, with none of the engine's code.
fn model_answer(rows: [List<Text>], question: Asked) -> Text {
  split = [0, 1, 2, 3].filter(column => question[column] is :split | :both)
  filtered = [0, 1, 2, 3].filter(column => question[column] is :filtered | :both)
  var counts = Map<Text, Int>()
  if split.is_empty() { counts[""] = 0 }
  for row in rows {
    if filtered.all(column => row[column][1..] is "1" | "2") {
      counts.increment(split.map(column => "{row[column]},").join(""))
    }
  }

  heading = split.map(column => "{names[column]},").join("")
  "{heading}count\n" + counts.map((group, count) => "{group}{count}\n").sorted().join("")
}

type Small = Int where 1 <= it <= 12

// One round of a store's life: it may gain rows, and its history and allowance change.
data Round {
  loads_rows: Bool,
  forgets: Bool,
  asked: [(Asked, Small); 3],
  allowance: Small,
  wrong_estimate: Small?,
  steps: Small,
  step_pages: Int where 1 <= it <= 2,
}

test "every count matches a model, and the files fit the allowance" (rounds: [Round; 3])
    with scenarios {
  set_time_limit(120s)
  with_store(() => {
    var rows = campus_rows(4000)
    run("load -", as_csv(rows))
    for number, round in rounds {
      if round.loads_rows {
        more = campus_rows(300, seed: number + 2)
        run("load -", as_csv(more))
        rows.extend(more)
      }

      run("allow {round.allowance * 4}K")
      expect summary_pages_on_disk() <= round.allowance
      if round.forgets { run("history clear") }
      run(
        "history add -",
        round.asked.map(((question, times)) => "{times}{words(question)}\n").join(""),
      )
      if round.wrong_estimate is some(pages) {
        plan_with_wrong_estimates(pages % 3 + 1)
      } else {
        run("plan")
      }

      run("apply --steps {round.steps} --step-pages {round.step_pages}")
      expect summary_pages_on_disk() <= round.allowance
      for (question, _) in round.asked {
        expect run("count{words(question)}") == model_answer(rows, question)
      }
    }
  })
}
