import server/scenarios
import ./helpers { run, with_plan }

test "the report shows which questions each summary serves, and what's left to do" with scenarios {
  with_plan(() => {
    run("apply --steps 2 --step-pages 1")
    run("count")
    expect run("report") == """
      Base table: 8,000 rows in 8 pages (term, department, level, residency)
      Allowance:  2 of 4 pages used
      Page reads: 299 to repeat the history, or 656 without summaries

      (department, level, residency), 600 groups in 1 page, serves:
        30 x  department level
        20 x  department residency=?
         1 x  (the total)

      (term, department, level) is half-built, with 1 page so far.

      The base table serves:
        20 x  term residency
        10 x  term department level=?
         1 x  term

      Steps to come:
        1. build (term, department, level) from the base table
        2. build (term, residency) from the base table

      """
  })
}

test "a question is listed only under the summary that it would read" with scenarios {
  with_plan(() => {
    run("apply")
    run("history clear")
    run("count term")
    expect run("report").ends_with("""
      serves:
        no past question

      (term, residency), 60 groups in 1 page, serves:
        1 x  term

      The base table serves:
        no past question

      """)
  })
}
