# Reviews

## 2027-01-09, at 68f30ea

### What was tried
- About 20,000 random commands against a plain model, 2,000 of them cut short by a real kill or a
  failed system call. No count was wrong, no change was partial, no leftover was refused, and the
  summaries' files were within the allowance after each. Power cuts weren't tried.
- Some 50 odd values through `load`, `count`, `rename` and `remove`, and odd CSV files, column names
  and sizes.
- Files cut short, links, a store inside a store, a store piped into itself, partial restores, a
  full output, and 30 commands at once.
- 16 million rows, 10 million different values, 1,000 columns, 2,000 loads, and a move from 1,000
  summaries to 1,000 others.

### Bugs, worst first

**1. A count can wait for a whole move, and not just for a step.**
- Input: 10 million rows drawn evenly from 90 terms, 150 departments, 4 levels, 3 residencies and
  400 courses, `allow 1G`, and this history:

      10 term department course
      10 term department course level
      10 term department course residency
      10 term level course
      100 level

  Run `plan` and `apply`. Once `apply` has printed its first line, run `count level --no-record`.
- Right: the count answers when the step under way ends, which is within 2 s. NOTES.md says that
  commands take turns, and that a count waits "for a step of a move".
- Seen: in three runs of three, it waited through all of the remaining steps, some 25 of them, and
  answered after 19 s, as the move ended. After 10 s it printed "waiting for the lock on b: end the
  run that has it. …". Smaller moves kept a count waiting for anything from 7 steps to all 93 that
  were left.
- Changes wait too. With those summaries built, `allow 0` was started 1 s into a load of one row.
  README.md says that `allow` ends that load's move, but it waited 28 s, until all four summaries had
  been built again, and then dropped them.

**2. A value with a character from U+10FE80 to U+10FEFF can't be named, and `rename` garbles it.**
These are valid UTF-8, but are private-use characters, so few users will meet this.
- Input:

      V=$(printf '\364\217\272\200')
      tmp/main s create a
      printf 'a\nx\n%s\n' "$V" | tmp/main s load -
      tmp/main s count "a=$V"
      tmp/main s rename a x "$V"
      tmp/main s count a

- Right: the first count is 1, and the last has one line, with V and 2. The ticket takes OLD, NEW and
  a filter's value "byte for byte".
- Seen: the first count is 0. The rename prints "Renamed 1 row.", but gives that row 16 other bytes
  (`f48fbbb4 f48fba8f f48fbaba f48fba80`), so the last count has two lines. Likewise `remove`, and
  `rename` with V as OLD, miss the row that was loaded with V. All of them exit with 0.

**3. `rename` refuses the value `-help`.**
- Input: `rename a x -help`, or `rename a -help x`.
- Right: a rename. NOTES.md says that only `-h`, `--help` and `--` need a `--` before them.
- Seen: exit 2, and "--help needs two dashes". Nothing changes.

### For the owner to decide
README.md or NOTES.md names each of these gaps. Each was tried, and could hurt a user.
- **A rename that joins values can cost a summary for good.** Load 100,000 demo rows, record
  `80 term department`, allow 40K, and rename all 150 departments to `all`. That count now has 90
  lines, but `sizes` gives 15 pages and `plan` says that nothing fits. The same rows, freshly loaded,
  get a summary of one page. This is the open question in NOTES.md.
- **A stray option becomes a name.** `rename level masters --defer`, with NEW left out, gives 25,069
  rows the level "--defer". The other three changes of rows all take that option. Renaming back
  mends it.
- **Restoring just the catalog deletes newer rows.** Copy `catalog`, load 49 rows with `--defer`, and
  put the copy back. `repair` deletes their file as a leftover, and exits with 0 and "Every summary
  matches the base table." Someone whose catalog is damaged might well try that.
- **An older list of values undoes a rename.** Copy a column's list from before a rename over the new
  one. Counts show the old name, and `repair` exits with 0.
- **Raising the allowance after `--defer` forgets the summaries.** After `load --defer` says "Run
  `apply`", run `allow 10M`. It prints no "Dropped" line, `apply` says that there's no move to make,
  and every count reads the base table until the next `plan` and `apply`.

### What's called proved
In a scratch copy, `stet prove` still passed with all of these slips. README.md now calls those jobs
only tested. The tests weren't run against them.
- Asking a question again doesn't add to its times in the history.
- `plan` shows its picks, but doesn't save the move.
- A step of a move drops something other than what the planner named.
- A rename sorts the list of values as it writes it, so that rows swap values.
- A summary's first page is written over any file that has its name.

## 2027-01-09, a second look, at 359858c

The code is as it was for the review above, whose findings weren't tried again.

### What was tried
No count was wrong, apart from the cases under "For the owner to decide".
- About 3,900 plans in 400 random stores, against a new model that tries every set of columns. The
  picks, ties, benefits, sizes, forecast steps, `report`'s page reads, and the summaries that a
  change of rows keeps or drops all agreed. The tables were small enough for exact estimates.
- Stores from four earlier releases, which were killed at each sync of `apply`, `load` and `allow`,
  179 times in all. Today's `rename`, `apply`, `remove`, `repair` and `count` worked after each.
- The order of the writes and syncs in `create`, `remove` and a build step, which is safe for a power
  cut. No power was really cut.
- Passing 16,777,216 rows and values, where counts and codes grow to 4 bytes. 100,000 rows of 1,000
  columns. Hundreds of summaries on 10 million rows, and up to 20,000 different questions.
- Odd column names through `history show` and `add`, odd headers and line endings, the largest
  options, a user's files with names like the store's, hard links, and a store swapped during a load.

### Bugs, worst first

**1. With a nearly full allowance, a load takes 60 times as long as building the summaries did.**
- Input, in bash:

      rows() { awk -v n=$1 -v first=$2 -v terms=$3 'BEGIN { print "term,a,b,c,d,e,f,g,h,i"
        for (r = 0; r < n; r++) { printf "%d", first + int(r / 512) % terms
          for (b = 1; b < 512; b *= 2) printf ",%d", int(r / b) % 2; print "" } }'; }
      tmp/main s create term a b c d e f g h i
      rows 10000000 0 90 | tmp/main s load -
      printf '%s\n' 1{,\ term}{,\ a}{,\ b}{,\ c}{,\ d}{,\ e}{,\ f}{,\ g}{,\ h}{,\ i} |
        tmp/main s history add -
      tmp/main s allow 12M
      tmp/main s plan
      time tmp/main s apply
      rows 400000 90 4 > new.csv
      time tmp/main s load new.csv

- Right: a few seconds. `apply` built all 319 summaries in 1.0 s, and README.md says that on 10
  million rows, bringing them up to date "takes from one to three times as long as building them
  did". With `allow 30M` first, the same load takes 1.6 s.
- Seen: 61 s, and it rightly exits with 0. The summaries had filled 3,067 of 3,072 pages, and the
  widest grew by 7. Where the spare pages covered that one's growth, loads took under 3 s.
- A plan tends to fill its allowance, so this isn't rare. On 10 million random rows of 9 columns, with
  every question asked once, allowances of 500K, 1M and 2M were all filled to the page. Loading one
  new term then took 2, 6 and 12 times as long as building their 11, 23 and 55 summaries.

**2. `plan` takes minutes on a small table, if the history has very many different questions.**
Few users will have so many, unless a script asks for every cross-table.
- Input: 20,000 random rows of 25 columns, with 2 to 12 values each, and `allow 400K`. The history
  has 20,000 different questions, each of 1 to 5 random columns. Run `plan`.
- Right: some tens of seconds at most. The table is 123 pages, and 1,000 such questions take 1.8 s.
  README.md warns that a move is slow with thousands of summaries, but this one takes 0.6 s.
- Seen: 159 s and 700 MB. With 2,500, 5,000 and 10,000 questions it took 6, 17 and 49 s.
- The rows and `--max-unions` matter little. On just 1,000 rows, with all 15,275 questions of 1 to 4
  of the 25 columns, it took 37 s, and 30 s with `--max-unions 0`. A count waited for all of it.

**3. A count panics on a file of rows from another store.**
- Input, as when a file is restored from the wrong backup:

      tmp/main x create a; printf 'a\np\nq\np\n' | tmp/main x load -
      tmp/main y create a; printf 'a\np\nq\nr\n' | tmp/main y load -
      cp y/rows-1 x/
      tmp/main x count a

- Right: exit 3 and `"x/rows-1" is damaged`, as `repair` says of it. README.md warns that such a file
  can give wrong counts, but its exit codes have no panic.
- Seen: exit 101, "The index is out of range." and a stack trace. `count a=p` does the same.

### For the owner to decide
README.md or NOTES.md names each of these, or it follows from their rules. Each was tried.
- **A load into a damaged store throws away the summaries that still worked.** Change one byte of
  `rows-1`, and `count level` still answers rightly from a summary. `load --defer` then exits with 0,
  and removes every summary, so every count fails. Without `--defer` it exits with 3, but only once
  they're gone. `remove` and `replace` would have refused first.
- **An earlier release spoils rows after a rename that joins values.** Rename `masters` to `doctoral`,
  and have the release at b9688d1 load a row with a new level. It exits with 0, the row counts as
  `visiting` from then on, and `repair` exits with 0. Only README.md stands in the way.
- **A plan that was only looked at is carried out by the next load.** With five summaries, run
  `history clear`, `count level` and `plan`, and then load some rows. All five go, with no "Dropped"
  line, and one is built.
- **After `history clear`, a slightly lower allowance drops everything.** Five summaries took 137
  pages, and allowing 135 dropped all five.
- **`repair` is slow with many summaries.** On bug 1's store it takes 55 s, though they took 1 s to
  build. With 512 summaries it takes 90 s.
- **A kept summary can be larger than the base table, and is still read.** On 100,000 demo rows with
  the demo's history and 600K, remove the undergraduates and masters. The count by all four columns
  then reads 17 pages, where the base table has 15.

Two more aren't in those pages:
- **Joined CSV files load their second header as a row.** After `cat a.csv b.csv | tmp/main s load -`,
  there's a level called "level", with no warning.
- **A copy made of hard links shares a half-built summary.** Take one with `cp -al` during a paused
  move, finish the move, and run `apply --steps 1 --step-pages 5` on the copy. The original's
  summary is then damaged. Its counts exit with 3 until `repair` drops it.
