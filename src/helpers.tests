// Runs the real main on a simulated machine, with a store in the folder db.
import random
import server/scenarios { CommandResult, main_host, read_file_bytes, run_command, write_file }
import ./main
import ./picking { Outline, SummaryPages }
import ./planning
import ./sizing
import ./store

pub fn with_machine(scene: fn()) { scenarios.run(main.main, autostart: false, scene) }

// Starts with an empty table of enrollments.
pub fn with_store(scene: fn()) {
  with_machine(() => {
    run("create term department level residency")
    scene()
  })
}

// Runs a command that has to succeed, and returns what it printed.
pub fn run(command: Str, input: Str = "") -> ignorable Text {
  outcome = run_command("db {command}", input: input)
  expect outcome.stderr == "" and outcome.exit_code == 0
  outcome.stdout
}

pub fn expect_refusal(command: Str, message: Str, input: Str = "") {
  expect run_command("db {command}", input: input)
    == CommandResult { exit_code: 1, stderr: "summaries: {message}\n" }
}

pub fn expect_damage(command: Str, file: Str) {
  expect run_command("db {command}")
    == CommandResult { exit_code: 3, stderr: "summaries: \"db/{file}\" is damaged\n" }
}

pub fn flip_a_bit(file: Str) {
  var contents = read_file_bytes("db/{file}") else panic("the file exists")
  contents[contents.size / 2] ^= 1
  write_file("db/{file}", contents)
}

pub const header = "term,department,level,residency\n"

pub const few_rows = """
  term,department,level,residency
  fall,math,graduate,local
  fall,math,undergraduate,local
  fall,art,undergraduate,abroad
  spring,math,graduate,abroad
  fall,math,graduate,local
  """

pub const names: List<Text> = ["term", "department", "level", "residency"]

// Rows with 12 terms, 3 levels and 5 residencies.
pub fn campus_rows(count: Int, seed: Int = 1, departments: Int = 40) -> List<List<Text>> {
  var rng = random.new(seed)
  List.filled_by(count, _ => [
    "t{rng.below(12)}",
    "d{rng.below(departments)}",
    "l{rng.below(3)}",
    "r{rng.below(5)}",
  ])
}

pub fn as_csv(rows: [List<Text>]) -> Text {
  header + rows.map(row => row.join(",") + "\n").join("")
}

// Starts with a table of 8 pages.
pub fn with_campus(scene: fn()) {
  with_store(() => {
    run("load -", as_csv(campus_rows(8000)))
    scene()
  })
}

// Starts with a table of 2 pages, in which each of the three columns has two values.
pub fn with_three_columns(scene: fn()) {
  with_machine(() => {
    run("create term level residency")
    rows = "f,u,i\ns,u,i\nf,g,i\ns,g,i\nf,u,o\ns,u,o\nf,g,o\ns,g,o\n".repeat(175)
    expect run("load -", "term,level,residency\n{rows}") == "Loaded 1,400 rows.\n"
    run("history add -", "5 term\n3 level\n1 residency\n")
    run("allow 4K")
    scene()
  })
}

pub const limit_warning = "\nSome mixes of questions weren't sized, so a better summary may have "
  + "been missed. Raise --max-unions to size more.\n"

pub const campus_log = """
  30 department level
  20 department residency=r1
  20 term residency
  10 term department level=l0
  """

// The files in the store's folder, by their names there.
pub fn files_in_folder() -> Map<Text, List<u8>> {
  main_host().edit_disk((edit disk) => {
    Map.of_pairs(disk.files.filter_map((path, contents) => {
      (copy try path.strip_prefix("db/"), copy contents)
    }))
  })
}

// Measures the files themselves, whatever the catalog says.
pub fn summary_pages_on_disk() -> Int {
  main_host().edit_disk((edit disk) => {
    disk.files
      .map((name, contents) => if name.contains("summary-") {
        contents.size.ceil_div(4096)
      } else {
        0
      })
      .sum()
  })
}

// Plans (department, level, residency), (term, department, level) and (term, residency).
pub fn with_plan(scene: fn()) {
  with_campus(() => {
    run("history add -", campus_log + "\n1 term")
    run("allow 16K")
    run("plan")
    scene()
  })
}

// These rows bring some 250 more departments, so `with_plan`'s summaries take 3, 4 and 1 pages.
pub const more_departments = as_csv(campus_rows(1000, seed: 3, departments: 300))

// Plans as if every summary that hasn't been measured took this many pages.
pub fn save_wrong_plan(pages: SummaryPages) {
  var opened = store.open_to_edit("db")
  candidates = sizing.candidates(opened, opened.catalog.base_pages())
  wrong = candidates.outlines.map(candidate => Outline { ..candidate, pages })
  workload = opened.catalog.workload()
  opened.change((edit catalog) => { planning.pick_targets(edit catalog, workload, wrong) })
}

pub fn plan_with_wrong_estimates(pages: SummaryPages) {
  main_host().run_function(() => save_wrong_plan(pages))
}
