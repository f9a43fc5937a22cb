#!/bin/sh
# Prints ROWS made-up enrollments as CSV. The same number always gives the same rows.
set -eu

awk -v rows="${1:?usage: enrollments.sh ROWS}" '
  function draw() { seed = seed * 48271 % 2147483647; return seed / 2147483647 }

  # Low numbers come up more often, as large departments do.
  function skewed(count) { return int(count * draw() * draw()) + 1 }

  BEGIN {
    seed = 2027
    split("spring summer fall", seasons)
    split("undergraduate masters doctoral visiting", levels)
    split("in-state out-of-state international", residencies)
    print "student,term,department,level,residency"
    for (row = 1; row <= rows; row++) {
      year = 1997 + int(30 * draw())
      season = seasons[int(3 * draw()) + 1]
      department = skewed(150)
      level = levels[skewed(4)]
      printf "s%d,%d-%s,dept%03d,%s,%s\n", row, year, season, department, level, residencies[skewed(3)]
    }
  }'
