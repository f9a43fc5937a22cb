import server/scenarios { main_host, read_file_bytes, remove_file, write_file }
import ./helpers {
  expect_damage, expect_refusal, few_rows, files_in_folder, flip_a_bit, header, run,
  summary_pages_on_disk, with_plan, with_store,
}
import ./loading
import ./questions
import ./store

test "a row is removed if it matches some value of each filtered column" with scenarios {
  with_store(() => {
    run("load -", few_rows)
    expect run("remove term=winter") == "Removed 0 rows.\n"
    expect run("remove department=art residency=abroad department=math") == "Removed 2 rows.\n"
    expect run("remove term=fall level=undergraduate") == "Removed 1 row.\n"
    expect run("history show") == ""
    expect run("count term department level residency")
      == "term,department,level,residency,count\nfall,math,graduate,local,2\n"
  })
}

test "a filter's value may be empty, or have an equals sign" with scenarios {
  with_store(() => {
    run("load -", "{header}fall,art,x=y,\nfall,art,x=y,local\n")
    expect run("remove level=x=y residency=") == "Removed 1 row.\n"
    expect run("count residency") == "residency,count\nlocal,1\n"
  })
}

test "a removal needs filters, on the table's columns" with scenarios {
  with_plan(() => {
    before = files_in_folder()
    expect_refusal("remove", "name at least one filter, as COLUMN=VALUE")
    expect_refusal("remove term=t1 level", "\"level\" isn't a filter; write COLUMN=VALUE")
    expect_refusal("remove term=t1 age=20", "the table has no \"age\" column")
    expect files_in_folder() == before
  })
}

test "a removal that matches nothing leaves the summaries and the move alone" with scenarios {
  with_plan(() => {
    run("apply --steps 2 --step-pages 1")
    before = files_in_folder()
    expect run("remove term=winter {each("", "--defer")}") == "Removed 0 rows.\n"
    expect files_in_folder() == before
  })
}

test "a removal that finds damage changes nothing" with scenarios {
  with_plan(() => {
    run("load -", "{header}t1,d1,l1,r1\nt2,d1,l1,r1\n")
    file = each("rows-1", "rows-6", "values-2")
    pages = read_file_bytes("db/{file}") else panic("it was loaded")
    if each(true, false) { flip_a_bit(file) } else { write_file("db/{file}", pages + pages) }
    before = files_in_folder()
    expect_damage("remove term=t1", file)
    expect files_in_folder() == before
  })
}

test "nor does one that finds a file of rows missing" with scenarios {
  with_plan(() => {
    remove_file("db/rows-1")
    expect_damage("remove term=t1", "rows-1")
  })
}

test "summaries outlast a removal, even if the table is then no larger than they are"
    with scenarios {
  with_plan(() => {
    run("apply")
    run("remove level=l0 level=l1")
    expect run("remove residency=r0 residency=r1 residency=r2 residency=r3")
      .ends_with("rows.\nSummaries up to date: 3\n")
    expect run("report").contains("rows in 1 page (") and summary_pages_on_disk() == 3
    expect run("count level") == run("count level --base")
  })
}

const every_row = "level=l0 level=l1 level=l2"
const all_dropped = """
  Dropped (term, residency).
  Dropped (term, department, level).
  Dropped (department, level, residency).

  """

test "a table with no rows keeps no summary" with scenarios {
  with_plan(() => {
    if each(false, true) { run("apply") }
    expect run("remove {every_row}") == "Removed 8,000 rows.\n{all_dropped}"
    expect files_in_folder().keys().all(name => name == "catalog" or name.starts_with("values-"))
    expect run("count") == "count\n0\n" and run("load -", few_rows) == "Loaded 5 rows.\n"
  })
}

test "but a deferred removal of every row gives none up yet" with scenarios {
  with_plan(() => {
    expect run("remove {every_row} --defer")
      == "Removed 8,000 rows.\nRun `apply` to bring the summaries up to date.\n"
    expect run("report").contains("Steps to come:\n  1. drop the summaries")
    if each(false, true) {
      expect run("apply") == "{all_dropped}The move is over.\n"
    } else {
      expect run("load -", few_rows) == "Loaded 5 rows.\nSummaries up to date: 3\n"
    }
  })
}

test "what's left of several files shares their pages, but keeps its narrow codes" with scenarios {
  with_store(() => {
    for _ in 0..3 { run("load -", few_rows) }
    run("load -", header + List.filled_by(300, n => "fall,d{n},phd,r{n % 2}\n").join(""))
    run("load -", "{header}fall,d299,phd,r1\n")
    cells_per_file = each(1000, 24)
    main_host().run_function(() => {
      var opened = store.open_to_edit("db")
      filters = questions.parse_filters(opened.catalog, ["residency=abroad", "residency=r0"])
      expect loading.remove(edit opened, filters, cells_per_file: cells_per_file) == 156
      files = opened.catalog.base.map(file => (Int(file.records), Int(file.layout.code_widths[1])))
      expect files[..2] == [(1, 2), (150, 2)]
      expect files[2..] == if cells_per_file == 24 { [(6, 1), (3, 1)] } else { [(9, 1)] }
    })

    expect run("count residency") == "residency,count\nlocal,9\nr1,151\n"
  })
}
