import server/scenarios
import ./helpers { few_rows, run, with_campus, with_store }

test "each union of past questions is sized, unless it's no smaller than the table" with scenarios {
  with_campus(() => {
    run("history add -", "1 term\n1 department level=phd\n1 residency\n1\n")
    expect run("sizes") == """
      Summary                         Pages
      ()                                  1
      (term)                              1
      (residency)                         1
      (term, residency)                   1
      (department, level)                 1
      (term, department, level)           2
      (department, level, residency)      1

      """
  })
}

test "there's nothing to size without a history" with scenarios {
  with_campus(() => {
    expect run("sizes") == "No summary would save any reading.\n"
  })
}

test "no summary is smaller than a table of one page or none" with scenarios {
  with_store(() => {
    if each(true, false) { run("load -", few_rows) }
    run("count term")
    expect run("sizes") == "No summary would save any reading.\n"
  })
}

test "if not every union is sized, the smallest are, along with each question's own"
    with scenarios {
  with_campus(() => {
    run("history add -", "1 department\n1 term\n1 level\n1 residency\n")
    expect run("sizes --max-unions 2") == """
      Summary             Pages
      (term)                  1
      (department)            1
      (level)                 1
      (residency)             1
      (term, level)           1
      (level, residency)      1

      """
  })
}
