import server/scenarios
import ./helpers {
  campus_log, expect_refusal, run, summary_pages_on_disk, with_campus, with_plan, with_store,
}

test "the allowance is rounded down to whole pages" with scenarios {
  with_store(() => {
    expect run("allow 10K") == "The allowance is 2 pages of 4,096 bytes.\n"
    expect run("allow 1M") == "The allowance is 256 pages of 4,096 bytes.\n"
    expect run("allow 4095") == "The allowance is 0 pages of 4,096 bytes.\n"
    expect_refusal("allow lots", "\"lots\" isn't a size, such as 500K or 2G")
    expect_refusal("allow -1", "\"-1\" isn't a size, such as 500K or 2G")
  })
}

test "a plan shows its picks and its steps" with scenarios {
  with_campus(() => {
    run("history add -", campus_log)
    run("allow 16K")
    expect run("plan") == """
      Pick  Summary                         Pages  Page reads saved  Per page
         1  (department, level, residency)      1               350     350.0
         2  (term, residency)                   1               140     140.0
         3  (term, department, level)           2                60      30.0

      Steps to come:
        1. build (department, level, residency) from the base table
        2. build (term, department, level) from the base table
        3. build (term, residency) from the base table

      """
  })
}

test "nothing is planned without an allowance, or without a history" with scenarios {
  with_campus(() => {
    if each(true, false) { run("history add -", campus_log) } else { run("allow 1M") }
    expect run("plan") == "No summary that would save any reading fits in the allowance.\n"
  })
}

test "a lower allowance drops the summaries that save least per page" with scenarios {
  with_plan(() => {
    run("apply")
    expect run("allow 12K")
      == "Dropped (term, department, level).\nThe allowance is 3 pages of 4,096 bytes.\n"
    expect run("allow 8K") == "The allowance is 2 pages of 4,096 bytes.\n"
    expect run("allow 4K")
      == "Dropped (term, residency).\nThe allowance is 1 page of 4,096 bytes.\n"
    expect summary_pages_on_disk() == 1
    run("allow 0")
    expect summary_pages_on_disk() == 0
  })
}

test "setting the same allowance doesn't disturb a move" with scenarios {
  with_plan(() => {
    run("allow 16K")
    expect run("apply").ends_with("The move is over.\n")
  })
}

test "a new allowance ends the move, and a lower one drops what's half-built" with scenarios {
  with_plan(() => {
    run("apply --steps 2 --step-pages 1")
    (size, pages_left) = each(("20K", 2), ("12K", 1))
    run("allow {size}")
    expect summary_pages_on_disk() == pages_left
    expect run("apply") == "There's no move to make. `plan` starts one.\n"
  })
}
