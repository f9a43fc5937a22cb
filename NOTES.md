# Notes

## Open questions about the spec
- **Can the table change?** The spec doesn't say. `load` adds rows, and drops every summary and the
  plan in the same change, since they no longer match the table.
- **What if the allowance is lowered below what the summaries take?** Summaries are dropped first,
  and the lower allowance starts once the rest fit.
- **What if a summary turns out larger than its estimate?** Its build pauses before it passes the
  estimate, its real size is measured, and the picks are made again with that size.
- **Is "each possible summary" every set of columns?** Only the sets that are exactly what some past
  questions need between them are sized. Any other set serves the same questions as one of those,
  and is no smaller.

## Rules that must always hold
1. Finished and half-built summaries together never take more disk than the allowance, even for a
   moment, after a crash, or when an estimate is wrong.
2. Every count is the same whether it comes from a summary or from the base table.
3. A summary's benefit counts only savings that earlier picks don't already provide.
4. Each pick is the one that saves the most reading per page, among those that still fit.
5. A summary is built from the smallest suitable one that's already finished, and a half-built one
   is never read for a count or a build.
6. A crash loses no loaded row and no finished step, and the move carries on from where it stopped.
