# Notes

## Open questions about the spec
- **May a rename join two values?** It does, if some rows have NEW already: counts add the two up,
  and no later rename can part them. Nothing is built again, so the summaries, even later ones, still
  have a group for each. So their sizes, and the groups in `report`, can be higher than if the rows
  had been loaded with NEW.

## Rules that must always hold
1. Finished and half-built summaries, old and new together, never take more disk than the allowance,
   even for a moment, after a crash, or when an estimate is wrong.
2. Every count is the same whether it comes from a summary or from the base table.
3. A summary's benefit counts only savings that earlier picks don't already provide.
4. Each pick is the one that saves the most reading per page, among those that still fit.
5. A summary is built from the smallest suitable one that's already finished, and a half-built one
   is never read for a count or a build.
6. A crash loses no finished step, and the move carries on from where it stopped.
7. If `repair` exits with 0, no count then fails for a damaged or missing file.
8. After a kill or a power cut, none of the store's own files has to be moved by hand.
9. No command removes or changes a file that a user added to the folder.
10. The table is wholly as before a change or wholly as after it, even after a kill or a power cut,
    and no row goes but those that the user asked to remove.
11. No count or build ever reads a summary that's out of date.
12. A rename is made wholly or not at all, even after a kill or a power cut.
13. A rename adds and loses no row, and changes no value but the one that the user named.

## Other rules
- A rename isn't a change of rows: it keeps the summaries, the measured sizes and any move, and
  takes none of that move's steps, even if it was deferred.
- A rename reads the whole base table and the column's list of values, and no summary. So those are
  where it finds damage.
- Renaming a value to itself counts its rows, and changes nothing.
- Values are UTF-8, so a rename is refused if it would give rows a NEW that isn't, as a load is.
- OLD and NEW may start with a dash. Only `-h`, `--help` and `--` need a `--` before them.
- A move after a change of rows goes by the history when the rows change, or with `--defer`, by the
  history at its first step. Later questions don't count, so a move that's killed ends with the same
  summaries.
- The old summaries' files go in the same change as the rows, even with `--defer`. Until one is
  built again, its counts read another or the base table. If `plan` or `allow` cuts in, those that
  weren't yet built are forgotten, with no "Dropped" line.
- The move after a change of rows takes the old sizes as its estimates. Once those no longer fit,
  it measures the rest, a step for each, and then gives up any that have to go, in one step.
- The command that takes that step prints the "Dropped" lines. A change of rows whose move was cut
  short by another command says "Another command ended the move.", and counts what's finished.
- Once the rows have changed, any failure exits with 3, even a user's file that's in the way.
- A value stays in its column's list after its last row is removed, and still counts toward the
  width of that column's codes. Rows that `replace` adds get codes as wide as a load's would be.
- What's left of files that lose rows is packed together where its codes are as wide, and never
  takes more pages than it did.
- Removing rows needs free disk for a second copy of what's left of the files that held them.
- A lower allowance drops summaries at once, and starts once the rest fit.
- The allowance covers summaries alone, and not the base table, the lists of values or the catalog.
- Only unions of past questions are sized: the sets of columns that are exactly what some of them
  need between them. If `--max-unions` can't cover them all, the likely smallest come first. A mix
  with a part that's too large brings no warning.
- A planned build that outgrows its estimate pauses, its real size is measured, and the picks are
  made again, even where that's slow.
- A summary whose estimate doesn't fit is passed over, though an estimate can be some 5% high.
- A question costs all the pages of what it reads, whatever its filters' values, so the history
  doesn't keep those. Old questions weigh as much as new ones.
- Of two summaries that save the same per page, the one that saves more in all is picked, and then
  the one with fewer columns, and then the one whose columns come first in the table. A pick stays
  even if later picks take over all of its questions.
- Estimates are exact up to 8,192 groups. A size that's been built or measured replaces its estimate
  until the rows next change, so a second `plan` may differ a little from the first.
- Wider summaries are built first, one at a time. An unwanted summary is dropped when its room is
  needed, or else at the end of the move.
- A new store's allowance is 0. K, M and G are powers of 1,024, and a part of a page is dropped.
- Changing the allowance ends the move. Lowering it also drops what's half-built, and if the rest
  don't fit, keeps those that would be picked under the new allowance. But it breaks a full tie by
  keeping the summary that was built first, so it can differ from a change of rows.
- Commands on one store take turns, so a count waits for a change of rows, or for a step of a move.
  None holds the store while it waits for a pipe. So `load` and `replace` first copy all of a pipe
  to the store's disk, and need room for that until the rows have changed.
- A count that can't be recorded, as on a full disk, fails. `--no-record` needs no write access.
- A damaged summary fails the count, and isn't passed over in silence. `repair` drops it.
- To `repair`, `remove`, `replace` and `rename`, a file of rows is also damaged if it has grown, or
  has a code that no value has.
- `repair` stops with 3 at a file that it can't open, and drops nothing.
- An intact file that's copied in from another store or column isn't detected. If it has just the
  name that an interrupted change could have left, it's removed as that change's leftover.
- The names `rows-N`, `values-N` and `summary-N` are the store's. Any other file with such a name
  gets every change refused until it's moved away. So does a leftover that's been altered, if no
  part of it still passes its checksum. Whatever is written over one of the store's files counts as
  damage to that file.
- Two more kinds of name are the store's, and a file with one is removed as a temporary file:
  `.NAME.X.saving~`, where X is 16 hex digits, and `tmp-` with four long random numbers.
- Until the first change to a store that an earlier release saved, that release's leftovers are
  removed too: a file that it may have dropped, if some part passes its checksum, and an empty one
  that's named for the next summary.
- Loading a file twice adds its rows twice. If a change of rows is interrupted or exits with 3
  before its "Removed" or "Loaded" line, `report` or a count shows whether it was made. So does a
  count for a rename.
- Values are compared and sorted as bytes, and may be empty.
- A blank line in a CSV file is never a row. With one column, an empty value is written `""`.
- A table's columns are fixed. There are at most 1,000, so that a record fits in a page, and a name
  can't be blank, or have `=` or a control character.
- A question can be recorded up to a trillion times. In a log, a line that starts with # is skipped.
