#!/bin/sh
# Takes the built program, $PROGRAM, through a million rows, with real kills and real concurrency.
set -eu

demo=$(dirname "$0")/../demo
allowance=$((600 * 1024))

fail() { echo "$1"; exit 1; }

expect_files_to_fit() {
  used=$(cat db/summary-* 2> /dev/null | wc -c)
  [ "$used" -le "$allowance" ] || fail "the summaries take $used bytes of $allowance"
}

# Compares a count with what sort and uniq make of these fields of the CSV.
expect_count() {
  fields=$1
  shift
  tail -n +2 rows.csv | cut -d, -f"$fields" | LC_ALL=C sort | uniq -c |
    awk '{ print $2 "," $1 }' > expected
  for source in "" --base; do
    "$PROGRAM" db count "$@" --no-record $source > answer
    tail -n +2 answer | cmp - expected || fail "count $* $source is wrong"
  done
}

sh "$demo/enrollments.sh" 1000000 > rows.csv
"$PROGRAM" db create term department level residency
"$PROGRAM" db load rows.csv
"$PROGRAM" db history add "$demo/questions.log"
"$PROGRAM" db allow "$allowance"
"$PROGRAM" db plan

for delay in 0.05 0.1 0.15 0.2 0.25 0.3; do
  timeout -s KILL "$delay" "$PROGRAM" db apply --step-pages 4 || [ $? = 137 ]
  expect_files_to_fit
done

# These take turns with the rest of the move, and none of them is lost from the history.
counters=
for n in 1 2 3 4; do
  "$PROGRAM" db count residency > "answer$n" &
  counters="$counters $!"
done
"$PROGRAM" db apply
for counter in $counters; do wait "$counter"; done
"$PROGRAM" db count residency --base --no-record > expected
for n in 1 2 3 4; do cmp expected "answer$n"; done
"$PROGRAM" db history show | grep -qx '4 residency' || fail "a count wasn't recorded"

expect_files_to_fit
"$PROGRAM" db count term department --explain --no-record 2>&1 > /dev/null |
  grep -qF 'of (term, department)' || fail "the summary wasn't used"
expect_count 2,3 term department
expect_count 2,3,4 term department level
expect_count 4,5 level residency
expect_count 2-5 term department level residency
[ "$("$PROGRAM" db repair)" = "Every summary matches the base table." ] || fail "a summary is wrong"

# A term is corrected, with real kills. Each leaves the rows as they were or as they should be.
awk -F, 'NR == 1 || $2 == "2026-fall" && $4 != "visiting"' rows.csv > fall.csv
before=$("$PROGRAM" db count --no-record)
{ grep -v ',2026-fall,' rows.csv; tail -n +2 fall.csv; } > corrected.csv
mv corrected.csv rows.csv
after=$(printf 'count\n%d' "$(tail -n +2 rows.csv | wc -l)")
kept=$(ls db | grep -c '^summary-')
for delay in 0.01 0.02 0.03 0.05 0.08 0.12 0.2; do
  timeout -s KILL "$delay" "$PROGRAM" db replace fall.csv term=2026-fall || [ $? = 137 ]
  expect_files_to_fit
  total=$("$PROGRAM" db count --no-record)
  [ "$total" = "$before" ] || [ "$total" = "$after" ] || fail "a correction was half made"
done

"$PROGRAM" db replace fall.csv term=2026-fall | grep -x "Summaries up to date: $kept" ||
  fail "a summary was lost"
size=$(cat db/rows-* | wc -c)
cat fall.csv | "$PROGRAM" db replace - term=2026-fall
[ "$(cat db/rows-* | wc -c)" -le "$size" ] || fail "the base table has grown"
expect_files_to_fit
expect_count 2,3,4 term department level
[ "$("$PROGRAM" db repair)" = "Every summary matches the base table." ] || fail "a summary is wrong"

# One department joins another, with real kills. Each leaves the counts as they were or as they
# should be, and no summary's file is touched.
summaries=$(cksum db/summary-*)
"$PROGRAM" db count department --no-record > before
for delay in 0.005 0.01 0.015 0.02 0.025 0.03 0.05; do
  timeout -s KILL "$delay" "$PROGRAM" db rename department dept001 dept002 || [ $? = 137 ]
  "$PROGRAM" db count department --no-record > "killed$delay"
done

"$PROGRAM" db rename department dept001 dept002
"$PROGRAM" db count department --no-record > after
for answer in killed*; do
  cmp -s "$answer" before || cmp -s "$answer" after || fail "a rename was half made"
done

sed 's/,dept001,/,dept002,/' rows.csv > renamed.csv
mv renamed.csv rows.csv
[ "$(cksum db/summary-*)" = "$summaries" ] || fail "a rename changed a summary"
expect_count 2,3,4 term department level

allowance=$((100 * 1024))
"$PROGRAM" db allow "$allowance"
expect_files_to_fit
expect_count 2,3,4 term department level

# A column with over 65,536 values takes three bytes. Its summary's size has to be estimated, and
# it's too large for one step of a build or a repair.
awk 'BEGIN {
  print "student,term"
  for (row = 0; row < 1500000; row++) print "s" row % 750000 ",t" row % 7
}' > rows.csv
rm -r db
allowance=$((5 * 1024 * 1024))
"$PROGRAM" db create student term
"$PROGRAM" db load rows.csv
echo "1 student" | "$PROGRAM" db history add -
"$PROGRAM" db allow "$allowance"
"$PROGRAM" db plan
"$PROGRAM" db apply | grep -F 'Built (student) from the base table: 1,100 pages' ||
  fail "the summary wasn't built"
expect_files_to_fit
[ "$("$PROGRAM" db rename student s7 s749999)" = "Renamed 2 rows." ] || fail "s7 wasn't renamed"
sed 's/^s7,/s749999,/' rows.csv > renamed.csv
mv renamed.csv rows.csv
expect_count 1 student
[ "$("$PROGRAM" db repair)" = "Every summary matches the base table." ] || fail "a summary is wrong"
