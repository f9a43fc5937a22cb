import server/scenarios {
  check_all_or_nothing, check_concurrent, main_host, read_file, read_file_bytes, run_command,
  write_file,
}
import ./helpers {
  as_csv, campus_rows, expect_damage, expect_refusal, few_rows, files_in_folder, flip_a_bit, header,
  run, with_machine, with_plan, with_store,
}
import ./loading
import ./renaming

test "a store remembers its columns" with scenarios {
  with_store(() => {
    expect run("report").contains("term, department, level, residency")
  })
}

test "a table's columns need usable names" with scenarios {
  with_machine(() => {
    expect_refusal("create", "a table needs from 1 to 1000 columns")
    expect_refusal("create a b a", "the column \"a\" is named twice")
    expect_refusal("create a=b", "\"a=b\" can't be a column's name")
  })
}

test "a folder that's in use isn't taken over" with scenarios {
  with_store(() => expect_refusal("create a", "\"db\" isn't empty"))
}

test "a folder without a catalog isn't a store" with scenarios {
  with_machine(() => {
    write_file("db/thesis.txt", "mine")
    expect_refusal("report", "\"db\" isn't a store; make one with `create`")
    expect_refusal("create a", "\"db\" isn't empty")
  })
}

test "a damaged catalog is reported" with scenarios {
  with_store(() => {
    flip_a_bit("catalog")
    expect_damage("report", "catalog")
  })
}

test "a store is made whole or not at all" with scenarios {
  with_machine(() => check_all_or_nothing("db create a b"))
}

const reads: List<Text> = ["db report", "db count term department --no-record"]

// Each of these runs in the middle of a move, with one summary finished and one half-built.
table Command | arguments: Str {
  count       | "db count term department"
  quiet_count | "db count term level --no-record"
  load_rows   | "db load more.csv --defer"
  remove_rows | "db remove term=t1 term=t2 --defer"
  correct     | "db replace more.csv term=t1 --defer"
  rename      | "db rename term t1 t2"
  add_log     | "db history add more.log"
  raise       | "db allow 1M"
  replan      | "db plan"
  finish_one  | "db apply --steps 1"
}

fn in_the_middle_of_a_move(scene: fn()) {
  with_plan(() => {
    run("apply --steps 2 --step-pages 1")
    run("history add -", "900 term level")
    write_file("more.csv", "{header}t1,new,l1,r1\n")
    write_file("more.log", "4 residency\n")
    scene()
  })
}

test "two commands at once act as if one ran after the other" with scenarios {
  set_time_limit(120s)
  first = each(Command.count, :load_rows, :rename, :replan, :finish_one)
  second = each(Command.all)
  in_the_middle_of_a_move(() => check_concurrent(first.arguments, second.arguments, reads: reads))
}

test "a correction and its move can run at the same time as another command" with scenarios {
  set_time_limit(120s)
  other = each(
    "count term level",
    "load more.csv",
    "remove level=l1",
    "replace more.csv term=t1",
    "rename term t1 t2",
  )
  with_store(() => {
    run("load -", as_csv(campus_rows(1100)))
    run("history add -", "1 term level")
    run("allow 4K")
    run("plan")
    write_file("more.csv", "{header}t1,new,l1,r1\n")
    check_concurrent("db replace more.csv term=t1", "db {other}", reads: reads)
  })
}

test "whatever fails, a command happens completely or not at all" with scenarios {
  set_time_limit(120s)
  command = each(
    Command.count, :load_rows, :remove_rows, :correct, :rename, :add_log, :raise, :replan,
    :finish_one,
  )
  in_the_middle_of_a_move(() => check_all_or_nothing(command.arguments, reads: reads))
}

test "a step that's taken again after a failed sync survives a power cut" with scenarios {
  faults = "error(Disk.sync_yielding, 2, failed(other)), late_power_loss(after_failed_sync, 1)"
  in_the_middle_of_a_move(() => {
    check_all_or_nothing(Command.finish_one.arguments, reads: reads, replay: faults)
  })
}

// The first release wrote this store. Row n of its 4,400 has term n % 11 and department n % 100.
// The summary (term) is finished, and (term, department) is half-built.
const first_store = embed "first_store/"

test "a store from the first release still reads, and its move resumes" with scenarios {
  with_machine(() => {
    for (name, contents) in first_store { write_file("db/{name}", contents) }
    expect run("count term term=t3") == "term,count\nt3,400\n"
    expect run("apply")
      == "Built (term, department) from the base table: 2 pages.\nThe move is over.\n"
    expect run("count term=t3 department=d7") == "count\n4\n"
    expect run("repair") == "Every summary matches the base table.\n"
  })
}

test "its rows can be replaced too, and its move's picks are kept" with scenarios {
  with_machine(() => {
    for (name, contents) in first_store { write_file("db/{name}", contents) }
    expect run("replace - term=t3", "term,department\nt3,d7\n")
      == "Removed 400 rows.\nLoaded 1 row.\nSummaries up to date: 2\n"
    expect run("count term term=t3 term=t4") == "term,count\nt3,1\nt4,400\n"
    expect run("repair") == "Every summary matches the base table.\n"
  })
}

test "its values can be renamed, even to one another, in the middle of its move" with scenarios {
  with_machine(() => {
    for (name, contents) in first_store { write_file("db/{name}", contents) }
    expect run("rename term t3 t4") == "Renamed 400 rows.\n"
    expect run("count term term=t3 term=t4") == "term,count\nt4,800\n"
    expect run("apply")
      == "Built (term, department) from the base table: 2 pages.\nThe move is over.\n"
    expect run("count term=t4 department=d7") == "count\n8\n"
    expect run("repair") == "Every summary matches the base table.\n"
  })
}

fn save_as_an_earlier_release() {
  var saved = main_host().run_function(() => read("db"))
  saved.dropped = none
  write_file("db/catalog", sealed(bytes.encode(saved)))
}

test "what an earlier release dropped but didn't remove goes with the next change" with scenarios {
  with_plan(() => {
    run("apply")
    before = files_in_folder()
    run("load - --defer", "{header}t1,new,l1,r1\n")
    for name in ["values-3", "summary-7"] { write_file("db/{name}", before[name]) }
    if each(false, true) {
      var damaged = copy before["summary-7"]
      damaged[100] ^= 1
      write_file("db/summary-7", damaged)
    }

    save_as_an_earlier_release()
    run("count")
    expect not files_in_folder().has("values-3") and not files_in_folder().has("summary-7")
  })
}

test "but an earlier release never dropped a file of rows" with scenarios {
  with_plan(() => {
    before = files_in_folder()
    run("remove term=t1")
    write_file("db/rows-1", before["rows-1"])
    save_as_an_earlier_release()
    expect_refusal("count", "\"db/rows-1\" is only named like the store's files; move it away")
  })
}

test "a build that an earlier release had only just begun carries on" with scenarios {
  with_plan(() => {
    save_as_an_earlier_release()
    write_file("db/summary-6", "my notes")
    expect run_command("db apply").exit_code == 1 and read_file("db/summary-6") == "my notes"
    write_file("db/summary-6", "")
    expect run("apply").ends_with("The move is over.\n")
  })
}

test "a user's file outlasts a count, even with the name of the next summary" with scenarios {
  with_plan(() => {
    write_file("db/summary-6", "my notes")
    expect_refusal(
      "count level",
      "\"db/summary-6\" is only named like the store's files; move it away",
    )
    expect read_file("db/summary-6") == "my notes"
  })
}

// Something that a user puts in the store's folder, under a name like those of the store's files.
data Stray {
  kind: files.FileKind,
  number: Int where 0 <= it <= 12,
  digits: Int where 1 <= it <= 2,
  is_folder: Bool,
  contents: List<u8>,
}

fn Stray.expect_to_outlast(self, command: Command) {
  name = "db/{@kind.name}-{@number.zero_pad(@digits)}"
  if read_file_bytes(name) is not none { return }
  path = if @is_folder { "{name}/notes" } else { name }
  write_file(path, @contents)
  _ = run_command(command.arguments)
  expect read_file_bytes(path) == @contents
}

test "no command removes or changes what a user put in the folder" (
  stray: Stray,
  command: Command,
  is_new: Bool,
) with scenarios {
  set_time_limit(120s)
  if is_new {
    with_store(() => {
      write_file("more.csv", few_rows)
      stray.expect_to_outlast(command)
    })
  } else {
    in_the_middle_of_a_move(() => stray.expect_to_outlast(command))
  }
}

test "a user's copy of a list of values outlasts a count" with scenarios {
  with_plan(() => {
    write_file("db/values-20", read_file_bytes("db/values-2") else panic("it was loaded"))
    expect_refusal(
      "count level",
      "\"db/values-20\" is only named like the store's files; move it away",
    )
    expect read_file_bytes("db/values-20") == read_file_bytes("db/values-2")
  })
}

test "a load doesn't write over a file that a user adds while it runs" with scenarios {
  with_store(() => {
    write_file("rows.csv", few_rows)
    path: Path = "db/{each("rows-1", "values-3")}"
    main_host().run_function(() => {
      var opened = open_to_edit("db")
      io.save(path, "my notes")
      expect loading.load(edit opened, io.reader("rows.csv")) fails Refused { .. }
      expect io.read_text(path) == "my notes"
    })
  })
}

test "nor does a rename, and the next change doesn't take that file for a leftover" with scenarios {
  with_plan(() => {
    before = run("count term")
    main_host().run_function(() => {
      var opened = open_to_edit("db")
      io.save("db/values-6", "my notes")
      expect renaming.rename(edit opened, 0, "t1", "new") fails Refused { .. }
    })

    expect_refusal("count", "\"db/values-6\" is only named like the store's files; move it away")
    expect read_file("db/values-6") == "my notes" and run("count term --no-record") == before
  })
}
