// A whole move, on a disk that fails. It lowers the allowance, drops summaries and builds others.
import bytes
import sim
import system { FakeDisk }
import ./catalog { Catalog, unsealed }
import ./helpers { as_csv, campus_log, campus_rows }

with Fs, Disk, FileInfo, FileControl = FakeDisk.new()

// Compares the summaries' files, as they are this instant, with the allowance that's saved.
fn files_fit_the_allowance() -> Bool {
  saved = unsealed(Fs.files.get("db/catalog") else return false) else return false
  catalog = bytes.try_decode<Catalog>(saved) else return false
  sizes =
    Fs.files.map((name, contents) => if name.contains("summary-") { contents.size } else { 0 })
  sizes.sum() <= catalog.shelf.allowance * page_size
}

fn move_to(allowance: Str) {
  _ = allow("db", allowance)
  _ = plan("db", sizing.usual_max_unions)
  _ = apply("db", none, 1, _ => {})
}

fn answers(base: Bool) -> List<Text> {
  questions: List<List<Text>> = [["term", "department"], ["level", "term=t1"], ["residency"]]
  questions.map(words => count("db", words, CountOptions { base, explain: false, no_record: true }))
}

// Fills a store with summaries for one history, and then gives it another.
fn prepare() {
  store.create("db", Catalog.new(["term", "department", "level", "residency"]))
  io.save("rows.csv", as_csv(campus_rows(4000)))
  io.save("old.log", campus_log)
  io.save("new.log", "9 term department residency\n1 term level\n")
  _ = load("db", "rows.csv")
  add_history("db", "old.log")
  move_to("20K")
  clear_history("db")
  add_history("db", "new.log")
}

fn expect_recovery(expected: [Text]) {
  expect files_fit_the_allowance() and answers(base: false) == expected
  move_to("16K")
  expect answers(base: false) == expected
  expect repair("db") == "Every summary matches the base table.\n"
  expect store.read("db").shelf.finished.map(summary => Int(summary.pages)).sorted() == [1, 3]
}

test "crashes in a move never break the allowance or change a count" {
  set_time_limit(120s)
  prepare()
  expected = answers(base: true)
  always(files_fit_the_allowance, () => {
    simulate(() => sim.with_crashes(() => {
      move_to("16K") catch _ {}  // It may fail, but the rules still have to hold.
    }))

    Disk.restart(Sim.below(9))
    expect_recovery(expected)
  })
}

const changes_in_a_move = 80

test "nor does a power cut at any point of a move" {
  set_time_limit(120s)
  prepare()
  expected = answers(base: true)
  cut = each(0..=changes_in_a_move)
  Disk.power_loss_after = cut
  move_to("16K") catch _ { expect cut < changes_in_a_move }
  Disk.power_loss_after = -1
  Disk.restart(each(0..4))
  expect_recovery(expected)
}
