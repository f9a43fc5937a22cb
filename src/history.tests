import server/scenarios
import ./helpers { expect_refusal, run, with_store }

test "counts are recorded by their shape" with scenarios {
  with_store(() => {
    run("count")
    run("count level term residency=local")
    run("count residency=abroad term level")
    run("count department --no-record")
    expect_refusal("count age", "the table has no \"age\" column")
    expect run("history show") == "2 term level residency=?\n1\n"
  })
}

test "a log adds to the history, which can be cleared" with scenarios {
  with_store(() => {
    run("count term")
    run("history add -", "# last year\n     40 term\n\n7 level 'department=fine art'\n")
    shown = run("history show")
    expect shown == "41 term\n7 level department=?\n"
    run("history clear")
    expect run("history show") == ""
    run("history add -", shown)
    expect run("history show") == shown
  })
}

test "a log with a mistake adds nothing" with scenarios {
  with_store(() => {
    (line, message) = each(
      ("term", "it has to start with a number"),
      ("0 term", "the number has to be from 1 to 1,000,000,000,000"),
      ("1000000000000 level", "a question can't be recorded over 1,000,000,000,000 times"),
      ("3 'term", "a quote isn't closed"),
      ("3 age", "the table has no \"age\" column"),
    )

    expect_refusal("history add -", "line 2: {message}", "1 level\n{line}\n")
    expect run("history show") == ""
  })
}
