import server/scenarios
import ./helpers { few_rows, header, limit_warning, run, with_campus, with_machine, with_store }

test "each union of past questions is sized, unless it's no smaller than the table" with scenarios {
  with_campus(() => {
    run("history add -", "1 term\n1 department level=phd\n1 residency\n1\n")
    expect run("sizes") == """
      Summary                         Pages
      ()                                  1
      (term)                              1
      (residency)                         1
      (term, residency)                   1
      (department, level)                 1
      (term, department, level)           2
      (department, level, residency)      1

      """
  })
}

test "there's nothing to size without a history" with scenarios {
  with_campus(() => {
    expect run("sizes") == "No summary would save any reading.\n"
  })
}

test "no summary is smaller than a table of one page or none" with scenarios {
  with_store(() => {
    if each(true, false) { run("load -", few_rows) }
    run("count term")
    expect run("sizes") == "No summary would save any reading.\n"
  })
}

test "if not every union is sized, the smallest are, along with each question's own"
    with scenarios {
  with_campus(() => {
    run("history add -", "1 department\n1 term\n1 level\n1 residency\n")
    expect run("sizes --max-unions 2").strip_suffix(limit_warning) == """
      Summary             Pages
      (term)                  1
      (department)            1
      (level)                 1
      (residency)             1
      (term, level)           1
      (level, residency)      1

      """
  })
}

test "every question is sized, even if that takes several scans" with scenarios {
  set_time_limit(120s)
  with_machine(() => {
    names = List.filled_by(11, column => "c{column}")
    run("create {names.join(" ")}")
    run("load -", "{names.join(",")}\n".repeat(500))

    // There are 462 sets of five columns, and none is a union of the others.
    sets = List.filled_by(1 << 11, bits => columns.all(11).filter(at => ((bits >> at) & 1) == 1))
    questions = sets.filter(set => set.size == 5).map(set => set.map(at => names[at]).join(" "))
    run("history add -", questions.map(question => "1 {question}\n").join(""))
    unions = each(0, 100)
    sized = run("sizes --max-unions {unions}").lines().filter(line => line.starts_with("("))
    expect sized.count(line => line.count(",") == 4) == 462 and sized.size == 462 + unions
  })
}

test "groups that first appear late in a long table are counted too" with scenarios {
  set_time_limit(120s)
  with_store(() => {
    late = List.filled_by(2000, n => "fall,d{n},phd,local\n").join("")
    run("load -", header + "fall,art,phd,local\n".repeat(rows_per_batch) + late)
    run("history add -", "1 department")
    expect run("sizes") == "Summary       Pages\n(department)      3\n"
  })
}
