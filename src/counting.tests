import server/scenarios { main_host, run_command, write_file }
import ./helpers {
  expect_damage, expect_refusal, few_rows, flip_a_bit, header, run, with_plan, with_store,
}

test "rows are counted by columns, in the order that they're named" with scenarios {
  with_store(() => {
    run("load -", few_rows)
    expect run("count") == "count\n5\n"
    expect run("count department term")
      == "department,term,count\nart,fall,1\nmath,fall,3\nmath,spring,1\n"
  })
}

test "a row has to match some value of each filtered column" with scenarios {
  with_store(() => {
    run("load -", few_rows)
    expect run("count term level=graduate") == "term,count\nfall,2\nspring,1\n"
    expect run("count department=art residency=abroad department=math") == "count\n2\n"
    expect run("count term term=spring") == "term,count\nspring,1\n"
    expect run("count term=winter") == "count\n0\n"
    expect run("count level term=winter") == "level,count\n"
  })
}

test "an empty table has a total of 0" with scenarios {
  with_store(() => {
    expect run("count") == "count\n0\n" and run("count term") == "term,count\n"
  })
}

test "values may be empty, or have commas and equals signs" with scenarios {
  with_store(() => {
    run("load -", "{header}fall,\"a,b\",x=y,\n")
    expect run("count department level=x=y residency=") == "department,count\n\"a,b\",1\n"
  })
}

test "a question has to name the table's columns" with scenarios {
  with_store(() => {
    expect_refusal("count age", "the table has no \"age\" column")
    expect_refusal("count age=20", "the table has no \"age\" column")
    expect_refusal("count term term", "the column \"term\" is named twice")
  })
}

test "damaged rows are never counted" with scenarios {
  with_store(() => {
    run("load -", few_rows)
    if each(true, false) { flip_a_bit("rows-1") } else { write_file("db/rows-1", "short") }
    expect_damage("count term", "rows-1")
  })
}

fn what_is_read(question: Str) -> Text { run_command("db count {question} --explain").stderr }

test "a count reads the smallest finished summary that has its columns" with scenarios {
  with_plan(() => {
    run("apply --steps 2 --step-pages 1")
    expect what_is_read("term department") == "Read 8 pages of the base table.\n"
    run("apply")
    expect what_is_read("term department") == "Read 2 pages of (term, department, level).\n"
    expect what_is_read("term") == "Read 1 page of (term, residency).\n"
    expect what_is_read("term level=l1") == "Read 2 pages of (term, department, level).\n"
    expect what_is_read("term level residency=r1") == "Read 8 pages of the base table.\n"
    expect what_is_read("term --base") == "Read 8 pages of the base table.\n"
  })
}

// Expects a question to be answered in this way by the base table, and by a summary that's built
// for it.
fn expect_from_both(question: Str, summary: Str, answer: Str) {
  expect run("count {question}") == answer
  run("allow 1M")
  run("plan")
  run("apply")
  outcome = run_command("db count {question} --explain")
  expect outcome.stdout == answer and outcome.stderr.ends_with("of {summary}.\n")
}

test "a summary keeps a column's values apart, however many there are" with scenarios {
  with_store(() => {
    departments = List.filled_by(each(256, 257, 1000), n => "d{n.zero_pad(3)}")
    rows = departments.map(name => "fall,{name},phd,local\n").join("")
    run("load -", header + rows.repeat(6))
    lines = departments.map(name => "{name},6\n").join("")
    expect_from_both("department", "(department)", "department,count\n{lines}")
  })
}

test "a summary's group can have every row of every load" with scenarios {
  set_time_limit(120s)
  with_store(() => {
    rows = each(255, 256, 65_535, 65_536)
    for part in [rows - 1, 1] { run("load -", header + "fall,art,phd,local\n".repeat(part)) }
    expect_from_both("term", "(term)", "term,count\nfall,{rows}\n")
  })
}

// Loads four rows, and lists math as the value of both the first department's code and the third's.
fn with_shared_value(scene: fn()) {
  with_store(() => {
    run("load -", header + "fall,math,phd,a\nfall,art,phd,a\nfall,law,phd,a\nspring,law,phd,a\n")
    main_host().run_function(() => {
      var opened = store.open_to_edit("db")
      var catalog = copy opened.catalog
      id = catalog.new_file(:values)
      opened.write_values(id, ["math", "art", "math"])
      catalog.columns[1].values = id
      opened.commit(catalog)
    })

    scene()
  })
}

test "codes that share a value are counted and filtered as one" with scenarios {
  with_shared_value(() => {
    expect run("count department term")
      == "department,term,count\nart,fall,1\nmath,fall,2\nmath,spring,1\n"
    expect run("count department=math") == "count\n3\n"
    expect run("remove department=math") == "Removed 3 rows.\n"
  })
}

test "they keep that value when a load adds others" with scenarios {
  with_shared_value(() => {
    run("load -", header + "fall,zoo,phd,a\nfall,math,phd,a\nfall,law,phd,a\nfall,zoo,phd,a\n")
    expect run("count department") == "department,count\nart,1\nlaw,1\nmath,4\nzoo,2\n"
  })
}
