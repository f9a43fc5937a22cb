# Reviews

## 2027-01-09, at 68f30ea

### What was tried
- About 20,000 random commands against a plain model, 2,000 of them cut short by a real kill or a
  failed system call. No count was wrong, no change was partial, no leftover was refused, and the
  summaries' files were within the allowance after each. Power cuts weren't tried.
- Some 50 odd values through `load`, `count`, `rename` and `remove`, and odd CSV files, column names
  and sizes.
- Files cut short, links, a store inside a store, a store piped into itself, partial restores, a
  full output, and 30 commands at once.
- 16 million rows, 10 million different values, 1,000 columns, 2,000 loads, and a move from 1,000
  summaries to 1,000 others.

### Bugs, worst first

**1. A count can wait for a whole move, and not just for a step.**
- Input: 10 million rows drawn evenly from 90 terms, 150 departments, 4 levels, 3 residencies and
  400 courses, `allow 1G`, and this history:

      10 term department course
      10 term department course level
      10 term department course residency
      10 term level course
      100 level

  Run `plan` and `apply`. Once `apply` has printed its first line, run `count level --no-record`.
- Right: the count answers when the step under way ends, which is within 2 s. NOTES.md says that
  commands take turns, and that a count waits "for a step of a move".
- Seen: in three runs of three, it waited through all of the remaining steps, some 25 of them, and
  answered after 19 s, as the move ended. After 10 s it printed "waiting for the lock on b: end the
  run that has it. …". Smaller moves kept a count waiting for anything from 7 steps to all 93 that
  were left.
- Changes wait too. With those summaries built, `allow 0` was started 1 s into a load of one row.
  README.md says that `allow` ends that load's move, but it waited 28 s, until all four summaries had
  been built again, and then dropped them.

**2. A value with a character from U+10FE80 to U+10FEFF can't be named, and `rename` garbles it.**
These are valid UTF-8, but are private-use characters, so few users will meet this.
- Input:

      V=$(printf '\364\217\272\200')
      tmp/main s create a
      printf 'a\nx\n%s\n' "$V" | tmp/main s load -
      tmp/main s count "a=$V"
      tmp/main s rename a x "$V"
      tmp/main s count a

- Right: the first count is 1, and the last has one line, with V and 2. The ticket takes OLD, NEW and
  a filter's value "byte for byte".
- Seen: the first count is 0. The rename prints "Renamed 1 row.", but gives that row 16 other bytes
  (`f48fbbb4 f48fba8f f48fbaba f48fba80`), so the last count has two lines. Likewise `remove`, and
  `rename` with V as OLD, miss the row that was loaded with V. All of them exit with 0.

**3. `rename` refuses the value `-help`.**
- Input: `rename a x -help`, or `rename a -help x`.
- Right: a rename. NOTES.md says that only `-h`, `--help` and `--` need a `--` before them.
- Seen: exit 2, and "--help needs two dashes". Nothing changes.

### For the owner to decide
README.md or NOTES.md names each of these gaps. Each was tried, and could hurt a user.
- **A rename that joins values can cost a summary for good.** Load 100,000 demo rows, record
  `80 term department`, allow 40K, and rename all 150 departments to `all`. That count now has 90
  lines, but `sizes` gives 15 pages and `plan` says that nothing fits. The same rows, freshly loaded,
  get a summary of one page. This is the open question in NOTES.md.
- **A stray option becomes a name.** `rename level masters --defer`, with NEW left out, gives 25,069
  rows the level "--defer". The other three changes of rows all take that option. Renaming back
  mends it.
- **Restoring just the catalog deletes newer rows.** Copy `catalog`, load 49 rows with `--defer`, and
  put the copy back. `repair` deletes their file as a leftover, and exits with 0 and "Every summary
  matches the base table." Someone whose catalog is damaged might well try that.
- **An older list of values undoes a rename.** Copy a column's list from before a rename over the new
  one. Counts show the old name, and `repair` exits with 0.
- **Raising the allowance after `--defer` forgets the summaries.** After `load --defer` says "Run
  `apply`", run `allow 10M`. It prints no "Dropped" line, `apply` says that there's no move to make,
  and every count reads the base table until the next `plan` and `apply`.

### What's called proved
In a scratch copy, `stet prove` still passed with all of these slips. README.md now calls those jobs
only tested. The tests weren't run against them.
- Asking a question again doesn't add to its times in the history.
- `plan` shows its picks, but doesn't save the move.
- A step of a move drops something other than what the planner named.
- A rename sorts the list of values as it writes it, so that rows swap values.
- A summary's first page is written over any file that has its name.
