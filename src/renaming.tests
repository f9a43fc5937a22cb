import server/scenarios { main_host, read_file_bytes, run_command }
import ./helpers {
  campus_rows, expect_damage, expect_refusal, few_rows, files_in_folder, flip_a_bit, header, run,
  with_machine, with_plan, with_store,
}

test "values are renamed, and their summary goes on answering" with scenarios {
  with_machine(() => {
    run("create term level residency")
    run(
      "load -",
      "term,level,residency\nf,d,o\n"
        + "f,u,i\n".repeat(2)
        + "s,u,i\ns,u,o\ns,g,o\n".repeat(175)
        + "x,x,x\n".repeat(1400),
    )
    run("history add -", "5 term level\n3 residency\n")
    run("allow 4K")
    run("plan")
    run("remove term=x")

    expect run("rename level d f") == "Renamed 1 row.\n"
    expect run("rename term f 'winter, late'") == "Renamed 3 rows.\n"
    outcome = run_command("db count term level --explain")
    expect outcome.stdout
      == "term,level,count\ns,g,175\ns,u,350\n\"winter, late\",f,1\n\"winter, late\",u,2\n"
    expect outcome.stderr == "Read 1 page of (term, level, residency).\n"
    expect run("rename term f x") == "Renamed 0 rows.\n"
    expect_refusal("rename campus i x", "the table has no \"campus\" column")
    expect run("load -", "term,level,residency\nf,u,i\n")
      == "Loaded 1 row.\nSummaries up to date: 1\n"
    expect run("rename residency o ''") == "Renamed 351 rows.\n"
    expect run("count term residency level=f level=u level=d --base") == """
      term,residency,count
      f,i,1
      s,,175
      s,i,175
      "winter, late",,1
      "winter, late",i,2

      """
  })
}

test "filters find the rows by the new value, and not by the old" with scenarios {
  with_store(() => {
    run("load -", few_rows)
    expect run("rename department math algebra") == "Renamed 4 rows.\n"
    expect run("history show") == ""
    expect run("count department") == "department,count\nalgebra,4\nart,1\n"
    expect run("count department=math") == "count\n0\n"
    expect run("remove department=math") == "Removed 0 rows.\n"
    expect run("remove department=algebra term=spring") == "Removed 1 row.\n"
    expect run("replace - department=algebra", "{header}fall,algebra,phd,local\n")
      == "Removed 3 rows.\nLoaded 1 row.\n"
  })
}

test "a value is taken byte for byte, and the same word in another column stays" with scenarios {
  with_store(() => {
    word = each("", "a=b", " art", "Art", "?", "-x", "--defer", "é")
    run("load -", "{header}math,math,math,\nfall,art,phd,\n")
    expect run("rename department math '{word}'") == "Renamed 1 row.\n"
    expect run("count term level 'department={word}'") == "term,level,count\nmath,math,1\n"
    expect run("rename department '{word}' law") == "Renamed 1 row.\n"
    expect run("count department") == "department,count\nart,1\nlaw,1\n"
  })
}

test "a value that looks like a request for help can follow two dashes" with scenarios {
  with_store(() => {
    run("load -", few_rows)
    expect run("rename -- department art --help") == "Renamed 1 row.\n"
    expect run("count department=--help") == "count\n1\n"
    expect run_command("db rename department {each("math", "math a b")}").exit_code == 2
  })
}

test "a rename to a value that rows have already joins the two" with scenarios {
  with_plan(() => {
    run("apply")
    rows = run("count level=l0 level=l2 term")
    run("rename level {each("l0 l2", "l2 l0")}")
    run("rename level l0 both")
    run("rename level l2 both")
    expect run("count term level=both {each("", "--base")}") == rows
    expect run("count level").lines().size == 3
    rest = campus_rows(8000).count(row => row[2] == "l1")
    expect run("rename level l1 both") == "Renamed {rest.with_commas()} rows.\n"
    expect run("rename level both all") == "Renamed 8,000 rows.\n"
    expect run("count level") == "level,count\nall,8000\n"
    expect run("repair") == "Every summary matches the base table.\n"
  })
}

test "a rename keeps the summaries, and a move carries on from where it was" with scenarios {
  with_plan(() => {
    if each(false, true) { run("load - --defer", "{header}t1,d1,l1,r1\n") }
    steps = each(0, 2)
    if steps > 0 { run("apply --steps {steps} --step-pages 1") }
    (report, before) = (run("report"), files_in_folder())
    run("rename term t0 {each("z", "t9")}")
    expect run("report") == report
    for name, contents in before {
      if name is not "catalog" | "values-2" { expect read_file_bytes("db/{name}") == contents }
    }

    expect run("apply --step-pages 1").lines().size == 5 - steps
    expect run("count term department level") == run("count term department level --base")
    expect run("repair") == "Every summary matches the base table.\n"
  })
}

test "a rename of no row, to the same value or in an unknown column changes nothing"
    with scenarios {
  with_store(() => {
    run("load -", few_rows)
    run("remove department=art")
    before = files_in_folder()
    expect run("rename department law x") == "Renamed 0 rows.\n"
    expect run("rename department art math") == "Renamed 0 rows.\n"
    expect run("rename department math math") == "Renamed 4 rows.\n"
    expect_refusal("rename age 20 21", "the table has no \"age\" column")
    expect files_in_folder() == before
  })
}

test "nor does one to a value that isn't UTF-8" with scenarios {
  with_plan(() => {
    before = files_in_folder()
    main_host().run_function(() => {
      var opened = store.open_to_edit("db")
      expect rename(edit opened, 0, "t1", system.decode_file_name([0xe9])) fails Refused { .. }
    })

    expect files_in_folder() == before
  })
}

test "nor does one that finds damage" with scenarios {
  with_plan(() => {
    file = each("rows-1", "values-2")
    flip_a_bit(file)
    before = files_in_folder()
    expect_damage("rename term t1 x", file)
    expect files_in_folder() == before
  })
}

test "an empty table has no row to rename" with scenarios {
  with_store(() => { expect run("rename term '' x") == "Renamed 0 rows.\n" })
}
