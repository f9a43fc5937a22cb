import io
import server/scenarios {
  check_all_or_nothing, main_host, read_file, read_file_bytes, run_command, start_command, wait,
  write_file,
}
import ./helpers {
  expect_damage, expect_refusal, few_rows, files_in_folder, flip_a_bit, header, run, with_store,
  more_departments, summary_pages_on_disk, with_machine, with_plan,
}

test "each load adds its rows" with scenarios {
  with_store(() => {
    write_file("rows.csv", few_rows)
    expect run("load rows.csv") == "Loaded 5 rows.\n"
    expect run("load -", "{header}fall,law,graduate,local") == "Loaded 1 row.\n"
    expect run("load -", header) == "Loaded 0 rows.\n"
    expect run("report").contains("6 rows in 2 pages")
  })
}

test "a file with a mistake adds nothing" with scenarios {
  with_store(() => {
    expect_refusal("load -", "the file has no \"term\" column", "")
    expect_refusal("load -", "the file has no \"level\" column", "term,department\n")
    expect_refusal(
      "load -",
      "line 3: a row has a different number of cells than the header",
      "{header}a,b,c,d\na,b,c\n",
    )
    expect_refusal("load -", "line 3: a quote isn't closed", "{header}a,b,c,d\na,b,c,\"d\n")
    expect run("report").contains("0 rows in 0 pages")
  })
}

test "only the store's own leftovers are removed" with scenarios {
  with_store(() => {
    // This load has written two files of rows by the time that it finds the mistake.
    write_file("rows.csv", header + "a,b,c,d\n".repeat(2) + "a,b\n")
    main_host().run_function(() => {
      var opened = store.open_to_edit("db")
      expect load(edit opened, io.reader("rows.csv"), cells_per_file: 4) fails Refused { .. }
    })

    expect read_file_bytes("db/rows-2") is not none
    write_file("db/rows-to-check", "someone's notes")
    run("history clear")
    expect read_file_bytes("db/rows-2") is none and read_file("db/rows-to-check") is not none
  })
}

test "what a killed load was saving is removed by the next change" with scenarios {
  with_store(() => {
    unfinished = "db/.rows-1.0f1b74eeed4e20e2.saving~"  // A real kill left this name.
    write_file(unfinished, "some of the pages")
    write_file("db/.notes", "mine")
    run("history clear")
    expect read_file(unfinished) is none and read_file("db/.notes") == "mine"
  })
}

test "a CSV file in the store's folder outlasts its load" with scenarios {
  with_store(() => {
    write_file("db/rows-2026", few_rows)
    expect_refusal(
      "load db/rows-2026",
      "\"db/rows-2026\" is only named like the store's files; move it away",
    )
    expect read_file("db/rows-2026") == few_rows
  })
}

test "a load can be piped from a count of the same store" with scenarios {
  with_store(() => {
    run("load -", few_rows)
    loader = start_command("db load -")
    loader.type_text("term,department,level,residency,count\n")
    wait(1s)

    counter = start_command("db count term department level residency term=spring")
    expect counter.wait_for_exit(10s) == 0
    loader.type_text(counter.stdout().lines()[1])
    loader.close_input()
    expect loader.wait_for_exit(10s) == 0 and run("count term=spring") == "count\n2\n"
  })
}

test "a damaged list of values is reported" with scenarios {
  with_store(() => {
    run("load -", few_rows)
    flip_a_bit("values-2")
    expect_damage("load -", "values-2")
  })
}

test "whatever fails, a load adds all of its rows or none" with scenarios {
  with_store(() => {
    run("load -", few_rows)
    more = "{header}winter,law,graduate,local\n"
    write_file("more.csv", more)
    check_all_or_nothing("db load {each("more.csv", "-")}", input: more, reads: [
      "db report",
      "db count term department --no-record",
    ])
  })
}

test "columns are found by name, and others are ignored" with scenarios {
  with_store(() => {
    run("load -", "\u{feff}level,student,residency,department,term\r\nphd,Ann,local,art,fall\r\n")
    expect run("count term department level residency")
      == "term,department,level,residency,count\nfall,art,phd,local,1\n"
  })
}

test "columns that are ignored may share a name, and the table's may not" with scenarios {
  with_store(() => {
    run("load -", "id,term,department,id,level,residency\n7,fall,art,12,phd,local\n")
    expect run("count department level") == "department,level,count\nart,phd,1\n"
    expect_refusal(
      "load -",
      "the file has more than one \"term\" column",
      "term,{header}spring,fall,art,phd,local\n",
    )
  })
}

test "a long load is split into files, whose codes get wider as values are added" with scenarios {
  with_store(() => {
    rows = List.filled_by(600, n => "fall,d{n / 2},phd,local\n")
    write_file("rows.csv", header + rows.join(""))
    main_host().run_function(() => {
      var opened = store.open_to_edit("db")
      expect load(edit opened, io.reader("rows.csv"), cells_per_file: 800) == 600
      expect opened.catalog.base.map(file => Int(file.layout.code_widths[1])) == [1, 1, 2]
    })

    expect run("count department department=d0 department=d299")
      == "department,count\nd0,2\nd299,2\n"
    expect run("count") == "count\n600\n"
  })
}

const one_row = "{header}t1,d1,l1,r1\n"
const deferred = "Run `apply` to bring the summaries up to date.\n"

test "a load brings the finished summaries up to date, or a move's picks" with scenarios {
  with_plan(() => {
    steps = each(0, 2, 9)
    if steps > 0 { run("apply --steps {steps} --step-pages 1") }
    expect run("load -", one_row) == "Loaded 1 row.\nSummaries up to date: 3\n"
    expect summary_pages_on_disk() == 4 and run("count") == "count\n8001\n"
    expect run("apply") == "There's no move to make. `plan` starts one.\n"
  })
}

test "a summary that the move didn't pick isn't kept, and isn't told of" with scenarios {
  with_plan(() => {
    run("apply")
    run("history clear")
    picks = each(0, 1)
    if picks == 1 { run("history add -", "1 level") }
    run("plan")
    expect run("load -", one_row) == "Loaded 1 row.\n" + "Summaries up to date: 1\n".repeat(picks)
    expect summary_pages_on_disk() == picks
  })
}

test "nor is a half-built one whose move has ended" with scenarios {
  with_plan(() => {
    run("apply --steps 2 --step-pages 1")
    run("allow 1M")
    expect run("load -", one_row) == "Loaded 1 row.\nSummaries up to date: 1\n"
    expect summary_pages_on_disk() == 1
  })
}

test "summaries that no longer fit are picked among by the present history" with scenarios {
  with_plan(() => {
    run("history add -", "900 term department")
    expect run("load -", more_departments) == """
      Loaded 1,000 rows.
      Dropped (term, residency).
      Dropped (department, level, residency).
      Summaries up to date: 1

      """
    expect summary_pages_on_disk() == 4
  })
}

test "deferred loads give no summary up, and the next change of rows takes their move"
    with scenarios {
  with_plan(() => {
    run("apply")
    expect run("load - --defer", more_departments) == "Loaded 1,000 rows.\n{deferred}"
    if each(false, true) { run("apply --steps 2") }
    expect run("load - --defer", one_row) == "Loaded 1 row.\n{deferred}"
    expect run("load - {each("", "--defer")}", header) == "Loaded 0 rows.\n"
    expect summary_pages_on_disk() == 0
    expect run("load -", one_row)
      == "Loaded 1 row.\nDropped (term, department, level).\nSummaries up to date: 2\n"
  })
}

test "a deferred load says no more if there's no summary to keep" with scenarios {
  with_store(() => { expect run("load - --defer", one_row) == "Loaded 1 row.\n" })
}

test "a deferred move goes by the history at its first step" with scenarios {
  with_plan(() => {
    run("load - --defer", more_departments)
    has_started = each(false, true)
    if has_started { run("apply --steps 1") }
    run("history add -", "900 term department")
    expect run("apply").contains("Dropped (term, department, level).") == has_started
  })
}

test "a term is corrected, and its summary is kept through it" with scenarios {
  with_machine(() => {
    run("create term level residency")
    rows = "f,u,i\ns,u,i\nf,g,i\ns,g,i\nf,u,o\ns,u,o\nf,g,o\ns,g,o\n".repeat(175)
    expect run("load -", "term,level,residency\n{rows}") == "Loaded 1,400 rows.\n"
    run("history add -", "5 term level\n3 residency\n")
    run("allow 4K")
    expect run("plan") == """
      Pick  Summary                   Pages  Page reads saved  Per page
         1  (term, level, residency)      1                 8       8.0

      Steps to come:
        1. build (term, level, residency) from the base table

      """
    write_file(
      "fall.csv",
      "student,residency,level,term\ns1,i,u,f\ns2,i,u,f\ns3,o,d,f\ns4,i,g,f\ns5,i,d,f\n",
    )
    expect run("replace fall.csv term=f")
      == "Removed 700 rows.\nLoaded 5 rows.\nSummaries up to date: 1\n"
    expect run("remove level=g level=d residency=i")
      == "Removed 177 rows.\nSummaries up to date: 1\n"
    expect run("history show") == "5 term level\n3 residency\n"
    outcome = run_command("db count term level --explain")
    expect outcome.stdout == "term,level,count\nf,d,1\nf,u,2\ns,g,175\ns,u,350\n"
    expect outcome.stderr == "Read 1 page of (term, level, residency).\n"
  })
}

test "a replacement may find no row to remove" with scenarios {
  with_plan(() => {
    expect run("replace - term=winter --defer", "{header}winter,d1,l1,r1\n")
      == "Removed 0 rows.\nLoaded 1 row.\n{deferred}"
    expect run("count") == "count\n8001\n"
  })
}

test "a replacement that's refused changes nothing" with scenarios {
  with_plan(() => {
    run("apply --steps 2 --step-pages 1")
    before = files_in_folder()
    expect_refusal("replace term=t1", "name at least one filter, as COLUMN=VALUE")
    expect_refusal("replace - term", "\"term\" isn't a filter; write COLUMN=VALUE", one_row)
    expect_refusal("replace - age=20", "the table has no \"age\" column", one_row)
    expect_refusal("replace - term=t1", "the file has no \"term\" column", "")
    expect_refusal(
      "replace - term=t1",
      "the file has no rows; `remove` only takes rows out",
      header,
    )
    expect_refusal("replace - term=t1", "line 3: a quote isn't closed", "{one_row}\"")

    // A blank line counts as a line, and a row is named by the line that it starts on.
    rows = "{header}t1,\"d\n1\",l1,r1\n\nt2,d1,l1,r1\nt1,\"d\n1\",l2,r1\nt3,d1,l1,r1"
    for (filters, line) in [
      ("term=t1", 5),
      ("term=t1 term=t2 level=l1", 6),
      ("term=t1 term=t2", 8),
    ] {
      expect_refusal("replace - {filters}", "line {line}: the row doesn't match the filters", rows)
    }

    expect files_in_folder() == before
  })
}

test "nor does one that's refused only after some of its rows were written" with scenarios {
  with_plan(() => {
    write_file("rows.csv", header + "t1,d1,l1,r1\n".repeat(2) + "t2,d1,l1,r1\n")
    before = files_in_folder()
    main_host().run_function(() => {
      var opened = store.open_to_edit("db")
      filters = [Filter { column: 0, values: ["t1"] }]
      expect replace(edit opened, io.reader("rows.csv"), filters, cells_per_file: 4) fails Refused {
        ..,
      }
    })

    expect files_in_folder() == before
  })
}

test "nor does one that finds damage" with scenarios {
  with_plan(() => {
    write_file("rows.csv", one_row)
    flip_a_bit("rows-1")
    before = files_in_folder()
    expect_damage("replace rows.csv term=t1", "rows-1")
    expect files_in_folder() == before
  })
}

test "replacing a term with the same file again and again takes no more disk" with scenarios {
  with_store(() => {
    fall = header + "fall,art,phd,local\n".repeat(each(1, 700, 1023))
    run("load -", fall + "spring,art,phd,local\n".repeat(each(0, 300, 1500)))
    before = (run("report"), files_in_folder().size)
    for _ in 0..3 {
      run("replace - term=fall", fall)
      expect (run("report"), files_in_folder().size) == before
    }
  })
}
