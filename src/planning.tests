import server/scenarios
import ./helpers { campus_log, expect_refusal, run, with_campus, with_store }

test "the allowance is rounded down to whole pages" with scenarios {
  with_store(() => {
    expect run("allow 10K") == "The allowance is 2 pages of 4,096 bytes.\n"
    expect run("allow 1M") == "The allowance is 256 pages of 4,096 bytes.\n"
    expect run("allow 4095") == "The allowance is 0 pages of 4,096 bytes.\n"
    expect_refusal("allow lots", "\"lots\" isn't a size, such as 500K or 2G")
    expect_refusal("allow -1", "\"-1\" isn't a size, such as 500K or 2G")
  })
}

test "a plan shows its picks and its steps" with scenarios {
  with_campus(() => {
    run("history add -", campus_log)
    run("allow 16K")
    expect run("plan") == """
      Pick  Summary                         Pages  Page reads saved  Per page
         1  (department, level, residency)      1               350     350.0
         2  (term, residency)                   1               140     140.0
         3  (term, department, level)           2                60      30.0

      Steps to come:
        1. build (department, level, residency) from the base table
        2. build (term, department, level) from the base table
        3. build (term, residency) from the base table

      """
  })
}

test "nothing is planned without an allowance, or without a history" with scenarios {
  with_campus(() => {
    if each(true, false) { run("history add -", campus_log) } else { run("allow 1M") }
    expect run("plan") == "No summary that would save any reading fits in the allowance.\n"
  })
}
