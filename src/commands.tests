// A whole move, on a disk that fails. It lowers the allowance, drops summaries and builds others.
import bytes { Bytes }
import file_details
import sim
import system { FakeDisk }
import ./catalog { Catalog, unsealed }
import ./files { FileKind }
import ./helpers { as_csv, campus_log, campus_rows, save_wrong_plan }

with Fs, Disk, FileInfo, FileControl = FakeDisk.new()

// Compares the summaries' files, as they are this instant, with the allowance that's saved.
fn files_fit_the_allowance() -> Bool {
  saved = unsealed(Fs.files.get("db/catalog") else return false) else return false
  catalog = bytes.try_decode<Catalog>(saved) else return false
  sizes =
    Fs.files.map((name, contents) => if name.contains("summary-") { contents.size } else { 0 })
  sizes.sum() <= catalog.shelf.allowance * page_size
}

fn move_to(allowance: Str) {
  _ = allow("db", allowance)
  _ = plan("db", sizing.usual_max_unions)
  _ = apply("db", none, 1, _ => {})
}

fn load_file(file: Path, defer: Bool = false) -> ignorable Text {
  load("db", file, ChangeOptions { defer }, _ => {})
}

fn answers(base: Bool) -> List<Text> {
  questions: List<List<Text>> = [["term", "department"], ["level", "term=t1"], ["residency"]]
  questions.map(words => count("db", words, CountOptions { base, explain: false, no_record: true }))
}

// Fills a store with summaries for one history, and then gives it another.
fn prepare() {
  store.create("db", Catalog.new(["term", "department", "level", "residency"]))
  io.save("rows.csv", as_csv(campus_rows(4000)))
  io.save("old.log", campus_log)
  io.save("new.log", "9 term department residency\n1 term level\n")
  load_file("rows.csv")
  add_history("db", "old.log")
  move_to("20K")
  clear_history("db")
  add_history("db", "new.log")
}

fn expect_recovery(expected: [Text]) {
  expect files_fit_the_allowance() and answers(base: false) == expected
  move_to("16K")
  expect answers(base: false) == expected
  expect repair("db") == "Every summary matches the base table.\n"
  expect store.read("db").shelf.finished.map(summary => Int(summary.pages)).sorted() == [1, 3]
}

test "crashes in a move never break the allowance or change a count" {
  set_time_limit(120s)
  prepare()
  expected = answers(base: true)
  always(files_fit_the_allowance, () => {
    simulate(() => sim.with_crashes(() => {
      move_to("16K") catch _ {}  // It may fail, but the rules still have to hold.
    }))

    Disk.restart(Sim.below(9))
    expect_recovery(expected)
  })
}

fn run_other(command: Str) {
  _ = match command {
    "count" => count("db", ["term"], CountOptions { base: false, explain: false, no_record: false })
    "plan" => plan("db", sizing.usual_max_unions)
    "allow" => allow("db", "8K")
    "load" => load_file("more.csv")
    "defer" => load_file("more.csv", defer: true)
    "rename" => rename("db", "term", "t2", "t1")
    else => apply("db", none, 1, _ => {})
  }
}

test "another command may run between any two steps of a move" {
  prepare()
  _ = allow("db", "16K")
  _ = plan("db", sizing.usual_max_unions)
  io.save("more.csv", as_csv(campus_rows(1)))
  (turn, other) = (each(1..7), each("count", "plan", "allow", "load", "defer", "rename", "apply"))
  var steps = 0
  always(files_fit_the_allowance, () => {
    ending = apply("db", none, 1, _ => {
      steps += 1
      if steps == turn { run_other(other) }
    })

    goes_on = other is "count" | "plan" | "defer" | "rename"
    expect ending
      == if goes_on { "The move is over.\n" } else { "Another command ended the move.\n" }
  })

  expect answers(base: false) == answers(base: true)
}

test "so it may between a load's rows and its summaries" {
  prepare()
  io.save("more.csv", as_csv(campus_rows(1)))
  other = each("count", "plan", "allow", "load", "defer", "rename", "apply")
  var told = ""
  always(files_fit_the_allowance, () => {
    ending = load("db", "more.csv", ChangeOptions { defer: false }, lines => {
      if told.is_empty() {
        expect store.read("db").rows() == 4001 and answers(base: false) == answers(base: true)
        run_other(other)
      }

      told.add(lines)
    })

    told.add(ending)
  })

  is_cut_short = other is "plan" | "allow"
  expect told
    == "Loaded 1 row.\n" + if is_cut_short { ended_by_another } else { "Summaries up to date: 3\n" }
  expect store.read("db").shelf.finished.size == if is_cut_short { 0 } else { 3 }
  expect (store.read("db").plan is not none) == (other == "plan")
  expect answers(base: false) == answers(base: true)
}

test "a file that's in the way of a load's summaries isn't a refusal, as the rows are in" {
  prepare()
  io.save("more.csv", as_csv(campus_rows(1)))
  expect load(
    "db",
    "more.csv",
    ChangeOptions { defer: false },
    _ => io.save("db/rows-99", "mine"),
  ) fails Unsound { .. }
  io.remove("db/rows-99")
  expect apply("db", none, 1, _ => {}) == "The move is over.\n"
  expect store.read("db").shelf.finished.size == 3
}

const changes_in_a_move = 110

test "nor does a power cut at any point of a move" {
  set_time_limit(120s)
  prepare()
  expected = answers(base: true)
  cut = each(0..=changes_in_a_move)
  Disk.power_loss_after = cut
  move_to("16K") catch _ { expect cut < changes_in_a_move }
  Disk.power_loss_after = -1
  Disk.restart(each(0..4))
  expect_recovery(expected)
}

// The simulation above is too long for the gate to try many of its faults. So the tests below take
// a move a stage at a time, and expect the very files that the stage leaves when nothing fails.
// Those are where the next stage starts.
//
// The `roomy` move is the one above. The `tight` one has wrong estimates, and has to drop summaries
// before its allowance starts.
table Move | allowance: Str | stages: Int {
  roomy    | "16K"          | 9
  tight    | "12K"          | 7
}

// Returns the lines that tell of summaries that it built or dropped.
fn Move.take_stage(self, stage: Int) -> ignorable Text {
  var told = ""
  match stage {
    0 => told = allow("db", @allowance)
    1 if self is :tight => save_wrong_plan(1)
    1 => _ = plan("db", sizing.usual_max_unions)
    else => _ = apply("db", 1, 1, line => told.add(line))
  }

  told
}

fn Move.prepare(self) {
  prepare()
  if self is :tight {
    io.save("more.log", "4 term level\n")
    add_history("db", "more.log")
  }
}

type Files = Map<Text, List<u8>>

// An interrupted save may leave a hidden file, which is no part of the store.
fn store_files() -> Files {
  var files = copy Fs.files
  files.retain((name, _) => name.starts_with("db/") and not name.starts_with("db/."))
  files
}

data Snapshot { files: Files }

Snapshot is Bytes

// Returns the store's files after this many stages with no faults. They're worked out only once.
fn Move.files_after(self, stages: Int) -> Files {
  saved = sim.cached("{@name} after {stages}", () => {
    {
      @prepare()
      for stage in 0..stages { @take_stage(stage) }
    } catch _ {
      panic("a move with no faults succeeds")
    }

    bytes.encode(Snapshot { files: store_files() })
  })

  snapshot = bytes.try_decode<Snapshot>(saved) else panic("it was just encoded")
  take snapshot.files
}

// Returns the catalog among these files, as it will be once the files that it dropped are gone.
fn settled_catalog(files: Files) -> List<u8>? {
  var catalog = try bytes.try_decode<Catalog>(try unsealed(try files.get("db/catalog")))
  catalog.dropped = Map()
  bytes.encode(catalog)
}

// Takes a stage, unless an earlier try saved the catalog that's among the `goal` files. Then it
// just opens the store, as the next command would.
fn Move.reach(self, stage: Int, goal: Files) {
  if settled_catalog(Fs.files) == settled_catalog(goal) {
    _ = store.open_to_edit("db")
  } else {
    @take_stage(stage)
  }
}

test "every count is right after each stage of a move" {
  move = each(Move.all)
  move.prepare()
  expected = answers(base: true)
  var told = ""
  for stage in 0..move.stages {
    told.add(move.take_stage(stage))
    expect answers(base: false) == expected
  }

  expect store.read("db").plan is none
  if move is :tight {
    expect told == """
      Dropped (department, level, residency).
      Dropped (term, residency).
      The allowance is 3 pages of 4,096 bytes.
      Wrote 1 of about 1 page of (term, department, residency), from the base table.
      Found that (term, department, residency) needs 3 pages, not 1, and picked again.
      Dropped (term, department, residency).
      Built (term, level) from (term, department, level): 1 page.
      Dropped (term, department, level).

      """
  }
}

fn expect_stage_to_survive_faults(move: Move, stage: Int) {
  (start, goal) = (move.files_after(stage), move.files_after(stage + 1))
  Fs.files = start
  always(files_fit_the_allowance, () => {
    is_done = simulate(() => sim.with_crashes(() => {
      move.reach(stage, goal) catch _ { return false }
      true
    }))

    if not is_done { move.reach(stage, goal) }
    Disk.restart(0)  // The power fails, and all that wasn't synced is lost.
  })

  expect store_files() == goal
}

test "no fault in any stage of the roomy move changes how that stage ends" {
  set_time_limit(120s)
  expect_stage_to_survive_faults(:roomy, each(0..Move.roomy.stages))
}

test "nor does one in any stage of the tight move" {
  set_time_limit(120s)
  expect_stage_to_survive_faults(:tight, each(0..Move.tight.stages))
}

const changes_in_a_stage = 30

test "a power cut in any stage loses no earlier one, and the move carries on from there" {
  set_time_limit(120s)
  move = each(Move.all)
  stage = each(0..move.stages)
  (start, goal) = (move.files_after(stage), move.files_after(stage + 1))
  Fs.files = start
  cut = each(0..=changes_in_a_stage)
  always(files_fit_the_allowance, () => {
    Disk.power_loss_after = cut
    var is_done = true
    move.take_stage(stage) catch _ { is_done = false }
    expect is_done or cut < changes_in_a_stage
    Disk.power_loss_after = -1
    Disk.restart(each(0..4))
    if not is_done { move.reach(stage, goal) }
  })

  expect store_files() == goal
}

test "a damaged summary that was dropped but not yet removed goes with the next change" {
  prepare()
  Fs.files["db/summary-7"][100] ^= 1

  // This leaves what a kill just before the removal would.
  FileControl.remove_in.answer_next(:failed(:other))
  if each(true, false) {
    expect repair("db") fails io.Error { .. }
  } else {
    expect allow("db", "0") fails io.Error { .. }
  }

  expect Fs.files.has("db/summary-7")

  _ = count("db", ["level"], CountOptions { base: false, explain: false, no_record: false })
  expect not Fs.files.has("db/summary-7")
}

// The commands that drop summaries. `changes` is more than each makes to the disk.
table Dropper | changes: Int {
  repair      | 30
  allow       | 40
  load        | 60
  remove      | 60
  replace     | 70
  apply       | 70
}

fn Dropper.run(self) {
  _ = match self {
    :repair => repair("db")
    :allow => allow("db", "0")
    :load => load_file("more.csv")
    :remove => remove("db", ["term=t1"], ChangeOptions { defer: false }, _ => {})
    :replace => replace("db", "more.csv", ["term=t1"], ChangeOptions { defer: false }, _ => {})
    :apply => apply("db", none, 1, _ => {})
  }
}

// Fills the store with summaries, and plans to drop them all.
fn prepare_to_drop() {
  Fs.files = Move.roomy.files_after(0)
  io.save("more.csv", as_csv([["t1", "new", "l1", "r1"]]))
  clear_history("db")
  _ = plan("db", sizing.usual_max_unions)
}

// Kills the work just after this many changes to the disk, or cuts the power there.
fn interrupt<E>(after: Int, limit: Int, work: fn() fails E) {
  ending = each(0..4)
  if ending == 3 { Disk.snapshot_at = after } else { Disk.power_loss_after = after }
  work() catch _ { expect ending != 3 and after < limit }
  if ending == 3 {
    Fs.files = Disk.at_snapshot().files
  } else {
    Disk.power_loss_after = -1
    Disk.restart(ending)
  }
}

fn expect_next_change_to_tidy_up() {
  clear_history("db")
  needed = store.read("db").files().map(file => "db/{file.name()}") + ["db/catalog"]
  expect Fs.files.keys().filter(path => path.starts_with("db/")).sorted() == needed.sorted()
}

test "wherever a drop is cut short, and whatever its file holds, the next change tidies up" {
  set_time_limit(120s)
  prepare_to_drop()
  match each("sound", "flipped", "emptied", "replaced") {
    "flipped" => Fs.files["db/summary-7"][100] ^= 1
    "emptied" => Fs.files["db/summary-7"] = []
    "replaced" => Fs.files["db/summary-7"] = copy "garbage".bytes
    else => {}
  }

  dropper = each(Dropper.all)
  interrupt(each(0..=dropper.changes), dropper.changes, () => dropper.run())
  expect_next_change_to_tidy_up()
}

test "a summary that can't be opened can still be dropped, even if that's cut short" {
  prepare_to_drop()
  file_details.chmod("db/summary-7", 0)
  expect repair("db") fails io.Error { reason: :denied, .. }
  FileControl.remove_in.answer_next(:failed(:other))
  expect allow("db", "0") fails io.Error { reason: :other, .. }
  expect_next_change_to_tidy_up()
}

test "a user's link in a summary's place isn't removed along with that summary" {
  prepare_to_drop()
  io.rename("db/summary-7", "elsewhere")
  file_details.make_symlink("../elsewhere", "db/summary-7")
  _ = allow("db", "0")
  expect clear_history("db") fails Refused { .. }
  expect io.list_names("db").has("summary-7")
}

// Puts each of these under each free name that's like the store's, one at a time.
fn expect_strays_to_be_refused(strays: [List<u8>]) {
  for kind in FileKind.all {
    for number in 0..16 {
      path = "db/{kind.name}-{number}"
      if Fs.files.has(path) { continue }
      for contents in strays {
        Fs.files[path] = contents
        expect clear_history("db") fails Refused { .. }
        expect Fs.files.get(path) == contents
        _ = Fs.files.swap_remove(path)
      }
    }
  }
}

const user_files: List<List<u8>> = [copy "my notes".bytes, [], List.filled(page_size, u8(0))]

test "wherever a move is cut short, a user's file is refused and the store's own are not" {
  set_time_limit(120s)
  move = each(Move.all)
  stage = each(0..move.stages)
  Fs.files = move.files_after(stage)
  interrupt(each(0..=changes_in_a_stage), changes_in_a_stage, () => { move.take_stage(stage) })
  expect_strays_to_be_refused(user_files)
  expect_next_change_to_tidy_up()
}

test "so it is wherever a change of rows is cut short" {
  set_time_limit(120s)
  prepare_to_drop()
  change = each(Dropper.load, :remove, :replace)
  interrupt(each(0..=change.changes), change.changes, () => change.run())
  expect_strays_to_be_refused(user_files)
  expect_next_change_to_tidy_up()
}

test "a copy of any file that the store has or once had is refused under every free name" {
  set_time_limit(120s)
  prepare_to_drop()
  earlier = store_files().values()
  each(Dropper.all).run()
  expect_strays_to_be_refused(earlier + store_files().values())
  expect_next_change_to_tidy_up()
}

test "the clean-up after a killed load can be cut short too" {
  prepare_to_drop()
  before = store_files()
  io.save("more.csv", as_csv([["new", "new", "new", "new"], ["t1", "d1", "l1", "r1"]]))
  {
    var opened = store.open_to_edit("db")
    _ = loading.load(edit opened, io.reader("more.csv"), cells_per_file: 4)
  }

  // This leaves two files of rows and four lists of values that the catalog doesn't have.
  for path, contents in before { Fs.files[path] = contents }
  expect store_files().size == before.size + 6
  interrupt(each(0..=changes_in_a_stage), changes_in_a_stage, () => clear_history("db"))
  expect_next_change_to_tidy_up()
}

// Replaces a term with one that has so many departments that the summaries no longer fit.
fn correct_a_term<E>(tell: fn(Str) fails E) -> Text {
  replace("db", "term.csv", ["term=t1"], ChangeOptions { defer: false }, tell)
}

fn prepare_to_correct() {
  Fs.files = Move.roomy.files_after(0)
  var rows = campus_rows(1000, seed: 3, departments: 300)
  for edit row in rows { row[0] = "t1" }
  io.save("term.csv", as_csv(rows))
}

data Outcome { answers: List<Text>, summaries: List<Outline> }

Outcome is Bytes

fn outcome() -> Outcome {
  expect answers(base: false) == answers(base: true)
  Outcome { answers: answers(base: true), summaries: store.read("db").shelf.holdings().finished }
}

// Returns how the store is before the correction, or after it. That's worked out only once.
fn outcome_without_faults(is_corrected: Bool) -> Outcome {
  saved = sim.cached("corrected: {is_corrected}", () => {
    {
      prepare_to_correct()
      if is_corrected {
        _ = correct_a_term(_ => {})
      }

      bytes.encode(outcome())
    } catch _ {
      panic("a change with no faults succeeds")
    }
  })

  bytes.try_decode<Outcome>(saved) else panic("it was just encoded")
}

// Expects the table to be wholly as before or as after, and `apply` to end as if nothing had
// failed.
fn expect_correction_to_recover(was_told: Bool, before: Outcome, after: Outcome) {
  found = outcome()
  if found.answers == before.answers {
    expect not was_told and found == before
    return
  }

  // These would change the choice, if it went by the history as it is now.
  io.save("later.log", "900 term residency\n")
  add_history("db", "later.log")
  _ = apply("db", none, 1, _ => {})
  expect outcome() == after
  expect_next_change_to_tidy_up()
}

const changes_in_a_correction = 130

test "wherever a correction is cut short, it's all or nothing, and ends with the same summaries" {
  set_time_limit(120s)
  _ = Move.roomy.files_after(0)
  (before, after) = (outcome_without_faults(false), outcome_without_faults(true))
  expect before.summaries.size == 3 and after.summaries.size == 1
  prepare_to_correct()
  cut = each(0..=changes_in_a_correction)
  always(files_fit_the_allowance, () => {
    interrupt(cut, changes_in_a_correction, () => {
      _ = correct_a_term(_ => {})
    })

    expect_correction_to_recover(false, before, after)
  })
}

test "so it is whatever fails, and the rows are safe once that's been told" {
  set_time_limit(120s)
  _ = Move.roomy.files_after(0)
  (before, after) = (outcome_without_faults(false), outcome_without_faults(true))
  prepare_to_correct()
  always(files_fit_the_allowance, () => {
    was_told = simulate(() => {
      var has_told = false
      _ = correct_a_term(_ => has_told = true) catch _ { "" }
      has_told
    })

    Disk.restart(0)  // The power fails, and all that wasn't synced is lost.
    expect_correction_to_recover(was_told, before, after)
  })
}

const changes_in_a_rename = 40

test "wherever a rename is cut short, it's all or nothing, and the store is tidied up" {
  set_time_limit(120s)
  start = Move.roomy.files_after(3)
  Fs.files = start
  before = outcome()
  to = each("new", "t2")
  _ = rename("db", "term", "t1", to)
  after = outcome()
  expect after.answers != before.answers and after.summaries == before.summaries

  Fs.files = start
  interrupt(each(0..=changes_in_a_rename), changes_in_a_rename, () => {
    _ = rename("db", "term", "t1", to)
  })

  expect [before, after].has(outcome())
  expect_strays_to_be_refused(user_files)
  expect_next_change_to_tidy_up()
  expect_strays_to_be_refused(start.values())
  _ = rename("db", "term", "t1", to)
  expect outcome() == after
}
