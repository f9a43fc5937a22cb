import server/scenarios {
  CommandResult, main_host, read_file_bytes, remove_file, run_command, write_file,
}
import ./helpers {
  as_csv, campus_rows, expect_damage, files_in_folder, flip_a_bit, header, more_departments, names,
  plan_with_wrong_estimates, run, summary_pages_on_disk, with_campus, with_plan, with_store,
  with_three_columns,
}

test "a move can stop after any step, and resume" with scenarios {
  with_plan(() => {
    expect run("apply --steps 2 --step-pages 1") == """
      Built (department, level, residency) from the base table: 1 page.
      Wrote 1 of about 2 pages of (term, department, level), from the base table.
      The move isn't over. Run `apply` to carry on.

      """
    expect summary_pages_on_disk() == 2
    expect run("apply") == """
      Built (term, department, level) from the base table: 2 pages.
      Built (term, residency) from the base table: 1 page.
      The move is over.

      """
    expect summary_pages_on_disk() == 4
    expect run("apply") == "There's no move to make. `plan` starts one.\n"
  })
}

test "a new plan builds from the old summaries, and then drops them" with scenarios {
  with_plan(() => {
    run("apply")
    run("history clear")
    run("history add -", "5 term level")
    run("allow 20K")
    run("plan")
    expect run("apply") == """
      Built (term, level) from (term, department, level): 1 page.
      Dropped (term, department, level).
      Dropped (department, level, residency).
      Dropped (term, residency).
      The move is over.

      """
    expect summary_pages_on_disk() == 1
  })
}

// Each of these has the column term: the base table, (term, department, level), which takes 2
// pages, and (term, residency), which takes 1.
const sources_of_term: List<Text> = ["rows-1", "summary-7", "summary-8"]

test "a build reads the source that it names, and no other" with scenarios {
  with_plan(() => {
    run("apply")
    answer = run("count term --base")
    run("history clear")
    run("history add -", "5 term")
    run("allow 20K")
    run("plan")
    damaged = sources_of_term[each(0..3)]
    flip_a_bit(damaged)
    if damaged == "summary-8" {
      expect_damage("apply", damaged)
    } else {
      expect run("apply").starts_with("Built (term) from (term, residency): 1 page.\n")
      expect run("count term") == answer
    }
  })
}

test "a deferred load drops every summary, and plans to build the picks again" with scenarios {
  with_plan(() => {
    run("apply --steps 2 --step-pages 1")
    expect run("load -", header) == "Loaded 0 rows.\n" and summary_pages_on_disk() == 2
    expect run("load - --defer", "{header}t1,d1,l1,r1\n")
      == "Loaded 1 row.\nRun `apply` to bring the summaries up to date.\n"
    expect summary_pages_on_disk() == 0
    expect run("apply") == """
      Built (department, level, residency) from the base table: 1 page.
      Built (term, department, level) from the base table: 2 pages.
      Built (term, residency) from the base table: 1 page.
      The move is over.

      """
  })
}

test "summaries that grow are all kept if they fit, whatever the history says" with scenarios {
  with_plan(() => {
    run("apply")
    run("allow 32K")
    run("history clear")
    run("load - --defer", more_departments)
    expect run("apply") == """
      Found that (department, level, residency) needs 3 pages.
      Built (department, level, residency) from the base table: 3 pages.
      Found that (term, department, level) needs 4 pages.
      Built (term, department, level) from the base table: 4 pages.
      Built (term, residency) from the base table: 1 page.
      The move is over.

      """
  })
}

test "summaries that no longer fit are measured, and then picked among" with scenarios {
  with_plan(() => {
    run("apply")
    run("load - --defer", more_departments)
    expect run("apply --steps 1").starts_with("Found that (department, level, residency) needs")
    expect run("report").ends_with("""
      Steps to come:
        1. measure (term, department, level)
        2. measure (term, residency)
        3. drop the summaries that can't be kept, and go on to build any others

      """)
    expect run("apply") == """
      Found that (term, department, level) needs 4 pages.
      Found that (term, residency) needs 1 page.
      Dropped (term, department, level).
      Built (department, level, residency) from the base table: 3 pages.
      Built (term, residency) from the base table: 1 page.
      The move is over.

      """
  })
}

// The first question's summary takes 3 pages, and the second's takes 1.
fn with_low_estimates(allowance: Str, scene: fn()) {
  with_campus(() => {
    run("history add -", "9 term department residency\n1 level")
    run("allow {allowance}")
    plan_with_wrong_estimates(1)
    scene()
  })
}

test "a summary that outgrows its estimate carries on, if it's still picked" with scenarios {
  with_low_estimates("16K", () => {
    expect run("apply --step-pages 1") == """
      Wrote 1 of about 1 page of (term, department, residency), from the base table.
      Found that (term, department, residency) needs 3 pages, not 1, and picked again.
      Wrote 2 of about 3 pages of (term, department, residency), from the base table.
      Built (term, department, residency) from the base table: 3 pages.
      Built (level) from the base table: 1 page.
      The move is over.

      """
  })
}

test "a summary that outgrows the allowance gives way to the others" with scenarios {
  with_low_estimates("8K", () => {
    expect run("apply --step-pages 1") == """
      Wrote 1 of about 1 page of (term, department, residency), from the base table.
      Found that (term, department, residency) needs 3 pages, not 1, and picked again.
      Dropped (term, department, residency).
      Built (level) from the base table: 1 page.
      The move is over.

      """
    expect summary_pages_on_disk() == 1
    expect not run("plan").contains("Steps to come")
  })
}

test "a summary that's several steps larger than its estimate is measured in full" with scenarios {
  with_store(() => {
    run("load -", as_csv(campus_rows(6000, departments: 300)))
    run("history add -", "1 term department level")
    run("allow 1M")
    plan_with_wrong_estimates(1)
    expect run("apply --steps 2 --step-pages 1").contains("needs 7 pages, not 1, and picked again")
    expect run("apply").starts_with("Built (term, department, level) from the base table: 7 pages.")
  })
}

test "repair leaves sound summaries alone, even a half-built one" with scenarios {
  with_plan(() => {
    run("apply --steps {each(2, 9)} --step-pages 1")
    expect run("repair") == "Every summary matches the base table.\n"
  })
}

test "a damaged summary is never counted, and can be dropped and built again" with scenarios {
  with_plan(() => {
    run("apply")
    answer = run("count term department --base --no-record")
    match each(0..3) {
      0 => flip_a_bit("summary-7")
      1 => write_file("db/summary-7", "short")
      else => remove_file("db/summary-7")
    }

    expect_damage("count term department", "summary-7")
    expect run("repair").starts_with("Dropped (term, department, level).\nThe others match")
    run("plan")
    run("apply")
    expect summary_pages_on_disk() == 4 and run("count term department") == answer
  })
}

test "repair drops a summary whose file has grown" with scenarios {
  with_plan(() => {
    run("apply")
    pages = read_file_bytes("db/summary-7") else panic("it was built")
    write_file("db/summary-7", pages + pages)
    expect run("repair").starts_with("Dropped (term, department, level).\n")
    expect summary_pages_on_disk() == 2
  })
}

type FewPages = Int where 0 <= it <= 3
type Offset = Int where 0 <= it < 4096

type Mishap =
  | flip(page: FewPages, Offset)
  | cut(page: FewPages, Offset)
  | grow(pages: FewPages, Offset)

fn Mishap.strike(self, take file: List<u8>) -> List<u8> {
  match self {
    :flip(page, offset) => file[(page * page_size + offset) % file.size] ^= 1
    :cut(page, offset) => file.truncate((page * page_size + offset) % file.size)
    :grow(pages, offset) => file.grow_by(pages * page_size + offset + 1, 0)
  }

  file
}

test "whatever befalls a summary's file, repair puts the allowance and the counts right" (
  mishap: Mishap,
  is_half_built: Bool,
) with scenarios {
  set_time_limit(120s)
  with_plan(() => {
    run("apply --steps {if is_half_built { 2 } else { 9 }} --step-pages 1")
    pages = read_file_bytes("db/summary-7") else panic("it was begun")
    write_file("db/summary-7", mishap.strike(pages))
    run("repair")
    expect summary_pages_on_disk() <= 4

    run("plan")
    run("apply")
    expect summary_pages_on_disk() == 4
    expect run("count term department level") == run("count term department level --base")
  })
}

test "repair keeps a half-built summary that has an interrupted step's pages" with scenarios {
  with_plan(() => {
    run("apply --steps 2 --step-pages 1")
    pages = read_file_bytes("db/summary-7") else panic("it was begun")
    write_file("db/summary-7", pages + pages)
    expect run("repair") == "Every summary matches the base table.\n"
  })
}

test "a build doesn't resume in a file that has lost its pages" with scenarios {
  with_plan(() => {
    run("apply --steps 2 --step-pages 1")
    write_file("db/summary-7", "")
    expect_damage("apply", "summary-7")
    run("repair")
    expect run("apply").ends_with("The move is over.\n")
  })
}

test "a damaged base table doesn't cost the summaries" with scenarios {
  with_plan(() => {
    run("apply")
    flip_a_bit("rows-1")
    expect_damage("repair", "rows-1")
    expect summary_pages_on_disk() == 4
  })
}

test "repair names damaged rows and values, even if there's no summary" with scenarios {
  with_three_columns(() => {
    write_file("db/values-2", "damaged\n")
    expect_damage("repair", "values-2")
    write_file("db/rows-1", "damaged\n")
    expect run_command("db repair") == CommandResult {
      exit_code: 3,
      stderr: "summaries: \"db/rows-1\" is damaged\nsummaries: \"db/values-2\" is damaged\n",
    }
  })
}

test "repair doesn't pass a store that has lost a list of values" with scenarios {
  with_plan(() => {
    run("apply")
    remove_file("db/values-2")
    expect run_command("db repair")
      == CommandResult { exit_code: 3, stderr: "summaries: \"db/values-2\" is damaged\n" }
  })
}

// Something that befalls one of the files beside the catalog. With no mishap, the file is lost.
data Blow { file: Size, mishap: Mishap? }

type FewSteps = Int where 0 <= it <= 4

test "whatever befalls any files, repair names all that it can't mend, or else every count works" (
  blows: [Blow?; 3],
  steps: FewSteps,
) with scenarios {
  set_time_limit(120s)
  with_plan(() => {
    run("load - --defer", "{header}t1,new,l1,r1\n")
    run("plan")
    if steps > 0 { run("apply --steps {steps} --step-pages 1") }
    questions = names + ["term department level", names.join(" ")]
    answers = questions.map(words => run("count {words} --no-record"))

    files = files_in_folder().entry_list().filter(file => file.key != "catalog")
    var beyond_repair = Set<Text>()
    for blow in blows.filter_map(blow => blow) {
      file = files[blow.file % files.size]
      write_file("db/{file.key}", blow.mishap?.strike(file.value) else [])
      if blow.mishap is none { remove_file("db/{file.key}") }
      if not file.key.starts_with("summary-") { beyond_repair.add(file.key) }
    }

    before = files_in_folder()
    outcome = run_command("db repair")
    if beyond_repair.is_empty() {
      expect outcome.exit_code == 0
      expect questions.map(words => run("count {words}")) == answers
    } else {
      expect outcome.exit_code == 3 and outcome.stdout == "" and files_in_folder() == before
      expect outcome.stderr.lines().map(line => copy line).sorted()
        == beyond_repair.map(name => "summaries: \"db/{name}\" is damaged").sorted()
    }
  })
}

test "repair stops at a file that it can't open, and drops nothing" with scenarios {
  with_plan(() => {
    run("apply")
    flip_a_bit("summary-6")
    closed = "db/{each("rows-1", "values-3", "summary-8")}"
    main_host().edit_disk((edit disk) => disk.denied.push(closed))
    outcome = run_command("db repair")
    expect outcome.exit_code == 3 and outcome.stdout == "" and outcome.stderr.contains(closed)
    expect summary_pages_on_disk() == 4
  })
}

test "repair doesn't pass rows whose codes a count couldn't look up" with scenarios {
  with_three_columns(() => {
    _ = run_command("other create term level residency")
    rows = "f,u,i\ns,u,i\nw,u,i\nf,g,o\n".repeat(350)
    _ = run_command("other load -", input: "term,level,residency\n{rows}")
    write_file("db/rows-1", read_file_bytes("other/rows-1") else panic("it was loaded"))
    expect_damage("repair", "rows-1")
  })
}
