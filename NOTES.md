# Notes

## Open questions about the spec
- **Can the table change?** The spec doesn't say. `load` adds rows, and drops every summary and the
  plan in the same change, since they no longer match the table.
- **What if the allowance is lowered below what the summaries take?** Summaries are dropped first,
  and the lower allowance starts once the rest fit.
- **What if a summary turns out larger than its estimate?** Its build pauses before it passes the
  estimate, its real size is measured, and the picks are made again with that size.
- **Is "each possible summary" every set of columns?** Only the sets that are exactly what some past
  questions need between them are sized. Any other set serves the same questions as one of those,
  and is no smaller. Those sets double with each column, so beyond each question's own, only 4,096
  are sized, the likely smallest first. That's all of them up to 12 columns. `--max-unions` raises it.
- **What if a summary is smaller than its estimate?** It's passed over unless the estimate fits,
  and an estimate can be some 5% high. Measuring near misses would cost more scans.
- **Can a file be put in from another store?** A checksum doesn't say which store a file is from, or
  which column a list of values is for. So a file that's copied over one of the same shape gives
  wrong counts with no warning. `repair` finds such a summary, but not such rows or values. Ruling
  it out would take a new file format.
- **Is a blank line a row, in a CSV file of one column?** It's skipped, so an empty value there has
  to be written `""`, or it isn't counted.
- **Does the allowance cover anything but summaries?** No. It counts the bytes of the `summary-*`
  files, and not the base table, the lists of values or the catalog.

## Rules that must always hold
1. Finished and half-built summaries together never take more disk than the allowance, even for a
   moment, after a crash, or when an estimate is wrong.
2. Every count is the same whether it comes from a summary or from the base table.
3. A summary's benefit counts only savings that earlier picks don't already provide.
4. Each pick is the one that saves the most reading per page, among those that still fit.
5. A summary is built from the smallest suitable one that's already finished, and a half-built one
   is never read for a count or a build.
6. A crash loses no loaded row and no finished step, and the move carries on from where it stopped.
7. If `repair` exits with 0, no count then fails for a damaged or missing file.
8. After a kill or a power cut, none of the store's own files has to be moved by hand.
9. No command removes or changes a file that a user added to the folder.

## Other rules
- A question costs all the pages of what it reads, whatever its filters' values, so the history
  doesn't keep those. Old questions weigh as much as new ones.
- Of two summaries that save the same per page, the one that saves more in all is picked, and then
  the one with fewer columns, and then the one whose columns come first in the table. A pick stays
  even if later picks take over all of its questions.
- Estimates are exact up to 8,192 groups. A size that's been built or measured replaces its estimate
  until the next load, so a second `plan` may differ a little from the first.
- Wider summaries are built first, one at a time. An unwanted summary is dropped when its room is
  needed, or else at the end of the move.
- A new store's allowance is 0. K, M and G are powers of 1,024, and a part of a page is dropped.
- Changing the allowance ends the move. Lowering it also drops what's half-built, and if the rest
  don't fit, keeps those that would be picked under the new allowance.
- Commands on one store take turns, so a count waits for a `load`, or for a step of `apply`. None
  holds the store while it waits for a pipe. So a load from a pipe first copies all of it to the
  store's disk, and needs room for that until it ends.
- A count that can't be recorded, as on a full disk, fails. `--no-record` needs no write access.
- A damaged summary fails the count, and isn't passed over in silence. `repair` drops it.
- To `repair`, a file of rows is also damaged if it has grown, or has a code that no value has.
- The names `rows-N`, `values-N` and `summary-N` are the store's. If a file with such a name fails
  the store's checksum and isn't in its catalog, every change is refused until it's moved away.
- Loading a file twice adds its rows twice. After a load that was interrupted or exited with 3,
  `report` shows whether they were added.
- Values are compared and sorted as bytes, and may be empty. A CSV file's blank lines are skipped.
- A table's columns are fixed. There are at most 1,000, so that a record fits in a page, and a name
  can't be blank, or have `=` or a control character.
- A question can be recorded up to a trillion times. In a log, a line that starts with # is skipped.
