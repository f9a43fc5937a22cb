import server/scenarios
import ./helpers {
  as_csv, campus_log, campus_rows, expect_refusal, limit_warning, names, run, summary_pages_on_disk,
  with_campus, with_plan, with_store, with_three_columns,
}

test "the allowance is rounded down to whole pages" with scenarios {
  with_store(() => {
    expect run("allow 10K") == "The allowance is 2 pages of 4,096 bytes.\n"
    expect run("allow 1M") == "The allowance is 256 pages of 4,096 bytes.\n"
    expect run("allow 4095") == "The allowance is 0 pages of 4,096 bytes.\n"
    expect_refusal("allow lots", "\"lots\" isn't a size, such as 500K or 2G")
    expect_refusal("allow -1", "\"-1\" isn't a size, such as 500K or 2G")
  })
}

test "a plan shows its picks and its steps" with scenarios {
  with_campus(() => {
    run("history add -", campus_log)
    run("allow 16K")
    expect run("plan") == """
      Pick  Summary                         Pages  Page reads saved  Per page
         1  (department, level, residency)      1               350     350.0
         2  (term, residency)                   1               140     140.0
         3  (term, department, level)           2                60      30.0

      Steps to come:
        1. build (department, level, residency) from the base table
        2. build (term, department, level) from the base table
        3. build (term, residency) from the base table

      """
  })
}

test "nothing is planned without an allowance, or without a history" with scenarios {
  with_campus(() => {
    if each(true, false) { run("history add -", campus_log) } else { run("allow 1M") }
    expect run("plan") == "No summary that would save any reading fits in the allowance.\n"
  })
}

test "a lower allowance drops the summaries that save least per page" with scenarios {
  with_plan(() => {
    run("apply")
    expect run("allow 12K")
      == "Dropped (term, department, level).\nThe allowance is 3 pages of 4,096 bytes.\n"
    expect run("allow 8K") == "The allowance is 2 pages of 4,096 bytes.\n"
    expect run("allow 4K")
      == "Dropped (term, residency).\nThe allowance is 1 page of 4,096 bytes.\n"
    expect summary_pages_on_disk() == 1
    run("allow 0")
    expect summary_pages_on_disk() == 0
  })
}

test "setting the same allowance doesn't disturb a move" with scenarios {
  with_plan(() => {
    run("allow 16K")
    expect run("apply").ends_with("The move is over.\n")
  })
}

test "a new allowance ends the move, and a lower one drops what's half-built" with scenarios {
  with_plan(() => {
    run("apply --steps 2 --step-pages 1")
    (size, pages_left) = each(("20K", 2), ("12K", 1))
    run("allow {size}")
    expect summary_pages_on_disk() == pages_left
    expect run("apply") == "There's no move to make. `plan` starts one.\n"
  })
}

test "questions that need the same columns add up" with scenarios {
  with_campus(() => {
    run("history add -", "3 term level\n4 term level=l1\n6 department residency\n")
    run("allow 4K")
    expect printed_picks(run("plan")) == ["(term, level) 1 49"]
  })
}

test "a plan after a load doesn't rest on the old table's sizes" with scenarios {
  with_campus(() => {
    run("history add -", "1 department level")
    run("allow 1M")
    expect printed_picks(run("plan")) == ["(department, level) 1 7"]
    run("apply")
    run("load - {each("", "--defer")}", as_csv(wide_rows))
    expect printed_picks(run("plan")) == ["(department, level) 2 14"]
  })
}

test "a plan says so if the limit on unions kept one from being sized" with scenarios {
  with_three_columns(() => {
    expect run("plan --max-unions 0") == """
      Pick  Summary  Pages  Page reads saved  Per page
         1  (term)       1                 5       5.0

      Steps to come:
        1. build (term) from the base table

      Some mixes of questions weren't sized, so a better summary may have been missed. Raise --max-unions to size more.

      """
    expect run("plan --max-unions 3").ends_with(limit_warning)
    expect run("plan --max-unions 4") == """
      Pick  Summary                   Pages  Page reads saved  Per page
         1  (term, level, residency)      1                 9       9.0

      Steps to come:
        1. build (term, level, residency) from the base table

      """
  })
}

// Returns each pick's columns, pages and benefit, as in "(term, level) 1 49".
fn printed_picks(plan: Str) -> List<Text> {
  plan.cut_text("Steps to come").0.lines().filter_map(line => {
    (label, numbers) = (try line.cut('(').1).cut(')')
    [pages, benefit, _] = (try numbers).words().list() else panic("a pick has three numbers")
    "({label}) {pages} {benefit.replace(",", "")}"
  })
}

// What follows is a model of `plan`, with none of the engine's code. It sizes every set of columns,
// and not just the unions. Bit n of a set stands for column n.
type ColumnSet = Int where 0 <= it < 16

fn members(set: Int) -> List<Int> { [0, 1, 2, 3].filter(column => ((set >> column) & 1) == 1) }

// The departments take two bytes, and the summaries take from 1 page to more than the table's 8.
const wide_rows = campus_rows(6000, seed: 2, departments: 300)
const wide_table_pages = 8

const wide_summary_pages = model_sizes()

// Returns the pages of each set's summary. A row is packed into a number, with 12 bits for a cell.
fn model_sizes() -> List<Int> {
  packed = wide_rows.map(row => {
    members(15).sum(column => (row[column][1..].to_int() else panic("as in d17")) << (12 * column))
  })

  List.filled_by(16, set => {
    mask = members(set).sum(column => 0xfff << (12 * column))
    groups = Set.of(packed.map(row => row & mask)).size
    record_bytes = members(set).sum(column => if column == 1 { 2 } else { 1 }) + 2
    groups.ceil_div(4092 / record_bytes)
  })
}

// A question splits by the columns that it needs, apart from those that it filters on.
data PastQuestion { needs: ColumnSet, filters: ColumnSet, times: Int where 1 <= it <= 50 }

fn PastQuestion.line(self) -> Text {
  words = members(@needs).map(column => {
    if members(@filters).has(column) { " {names[column]}=x" } else { " {names[column]}" }
  })

  "{@times}{words.join("")}\n"
}

fn model_reading(history: [PastQuestion], kept: [Int]) -> Int {
  history.sum(question => {
    var pages = wide_table_pages
    for set in kept {
      if (set & question.needs) == question.needs { pages = min(pages, wide_summary_pages[set]) }
    }

    question.times * pages
  })
}

const every_set = List.filled_by(16, set => set)

// Returns each pick's columns and benefit.
fn model_picks(
  history: [PastQuestion],
  allowance: Int,
  among: [Int] = every_set,
) -> List<(Int, Int)> {
  var picks = List<(Int, Int)>()
  loop {
    kept = picks.map(pick => pick.0)
    room = allowance - kept.sum(set => wide_summary_pages[set])
    best = among
      .map(set => {
        (set, model_reading(history, kept) - model_reading(history, kept + [set]))
      })
      .filter(((set, saved)) => saved > 0 and wide_summary_pages[set] <= room)
      .min_by(((set, saved)) => {
        (-F64(saved) / F64(wide_summary_pages[set]), -saved, members(set).size, members(set))
      })

    picks.push(best else return picks)
  }
}

type Allowance = Int where 1 <= it <= 24

test "a plan matches a model that's given the history and the rows, and is what gets built" (
  history: [PastQuestion; 8],
  allowance: Allowance,
) with scenarios {
  set_time_limit(120s)
  with_store(() => {
    run("load -", as_csv(wide_rows))
    run("history add -", history.map(question => question.line()).join(""))
    run("allow {allowance * 4}K")
    picks = model_picks(history, allowance)
    expect printed_picks(run("plan"))
      == picks.map(((set, saved)) => { "{model_label(set)} {wide_summary_pages[set]} {saved}" })

    run("apply")
    kept = picks.map(pick => pick.0)
    expect summary_pages_on_disk() == kept.sum(set => wide_summary_pages[set])
    expect run("report").contains("Page reads: {model_reading(history, kept).with_commas()} to")
  })
}

// Returns the summaries to keep once the table has changed to `wide_rows`.
fn model_kept(to_keep: [Int], history: [PastQuestion], allowance: Int) -> List<Int> {
  if to_keep.sum(set => wide_summary_pages[set]) <= allowance { return to_keep }
  model_picks(history, allowance, to_keep).map(pick => pick.0)
}

// The corrections are most of `wide_rows`. The mistakes that they replace have one term and many
// departments, so some summaries grow and others shrink.
const corrections = as_csv(wide_rows.filter(row => row[0].size == 2))

const uncorrected = as_csv(wide_rows.filter(row => row[0].size > 2))
  + List.filled_by(5000, n => "t0,d{n % 1500},l0,r0\n").join("")

test "the summaries that outlast a correction match a model" (
  history: [PastQuestion; 8],
  later: [PastQuestion; 3],
  allowance: Allowance,
  steps: Allowance,
  is_deferred: Bool,
) with scenarios {
  set_time_limit(120s)
  with_store(() => {
    run("load -", uncorrected)
    run("history add -", history.map(question => question.line()).join(""))
    run("allow {allowance * 4}K")
    picks = printed_picks(run("plan"))
    to_keep = every_set.filter(set => picks.any(pick => pick.starts_with(model_label(set))))
    run("apply --steps {steps} --step-pages 2")
    run("history clear")
    run("history add -", later.map(question => question.line()).join(""))

    command = "replace - {List.filled_by(10, n => "term=t{n}").join(" ")}"
    told = if is_deferred {
      run("{command} --defer", corrections) + run("apply --step-pages 1")
    } else {
      run(command, corrections)
    }

    kept = model_kept(to_keep, later, allowance)
    given_up = to_keep.filter(set => not kept.has(set))
    expect told.lines().filter(line => line.starts_with("Dropped")).map(line => copy line).sorted()
      == given_up.map(set => "Dropped {model_label(set)}.").sorted()
    expect told.ends_with("Summaries up to date: {kept.size}\n")
      == (not is_deferred and kept.size > 0)
    report = run("report")
    expect every_set.all(set => report.contains("\n{model_label(set)}, ") == kept.has(set))
    expect summary_pages_on_disk() == kept.sum(set => wide_summary_pages[set])
    expect run("repair") == "Every summary matches the base table.\n"
  })
}

fn model_label(set: Int) -> Text { "({members(set).map(column => names[column]).join(", ")})" }

// Returns the sets that several of the questions need between them, and that none needs by itself.
// It leaves out those that have a question whose own summary is over `most_pages`.
fn model_mixes(history: [PastQuestion], most_pages: Int) -> List<Int> {
  List.filled_by(16, set => set).filter(set => {
    parts = history.map(question => Int(question.needs)).filter(needs => (set & needs) == needs)
    parts.size > 1
      and not parts.has(set)
      and members(set).all(column => parts.any(part => members(part).has(column)))
      and parts.all(part => wide_summary_pages[part] <= most_pages)
  })
}

test "there's no warning for mixes that have a part that's already too large" with scenarios {
  with_store(() => {
    run("load -", as_csv(wide_rows))
    run("allow 4K")
    run("history add -", "1 term\n1 department residency\n")
    expect not run("plan --max-unions 0").ends_with(limit_warning)

    // Six pairs are sized, and (term, level, residency). The rest have a pair that's over.
    run("history clear")
    run("history add -", "1 term\n1 department\n1 level\n1 residency\n")
    expect run("plan --max-unions 6").ends_with(limit_warning)
    expect not run("plan --max-unions 7").ends_with(limit_warning)
  })
}

test "with any limit on unions, nothing is missed in silence, and no warning is idle" (
  history: [PastQuestion; 5],
  allowance: Allowance,
) with scenarios {
  set_time_limit(120s)
  with_store(() => {
    run("load -", as_csv(wide_rows))
    run("history add -", history.map(question => question.line()).join(""))
    run("allow {allowance * 4}K")
    (all_sizes, best_plan) = (run("sizes"), run("plan"))
    enough = model_mixes(history, Int.max_value()).size
    for limit in 0..=enough {
      sizes = run("sizes --max-unions {limit}")
      if sizes.ends_with(limit_warning) {
        mixes = model_mixes(history, wide_table_pages - 1)
        expect limit < enough and mixes.any(set => not sizes.contains(model_label(set)))
      } else {
        expect sizes == all_sizes
      }

      plan = run("plan --max-unions {limit}")
      if plan.ends_with(limit_warning) {
        expect limit < enough and not model_mixes(history, allowance).is_empty()
      } else {
        expect plan == best_plan
      }
    }
  })
}
