import server/scenarios { check_all_or_nothing, write_file }
import ./helpers { expect_damage, expect_refusal, flip_a_bit, run, with_machine, with_store }

test "a store remembers its columns" with scenarios {
  with_store(() => {
    expect run("report").contains("term, department, level, residency")
  })
}

test "a table's columns need usable names" with scenarios {
  with_machine(() => {
    expect_refusal("create", "a table needs from 1 to 1000 columns")
    expect_refusal("create a b a", "the column \"a\" is named twice")
    expect_refusal("create a=b", "\"a=b\" can't be a column's name")
  })
}

test "a folder that's in use isn't taken over" with scenarios {
  with_store(() => expect_refusal("create a", "\"db\" isn't empty"))
}

test "a folder without a catalog isn't a store" with scenarios {
  with_machine(() => {
    write_file("db/thesis.txt", "mine")
    expect_refusal("report", "\"db\" isn't a store; make one with `create`")
    expect_refusal("create a", "\"db\" isn't empty")
  })
}

test "a damaged catalog is reported" with scenarios {
  with_store(() => {
    flip_a_bit("catalog")
    expect_damage("report", "catalog")
  })
}

test "a store is made whole or not at all" with scenarios {
  with_machine(() => check_all_or_nothing("db create a b"))
}
