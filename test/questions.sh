#!/bin/sh
# A long history, and an allowance with room for hundreds of summaries, take seconds.
set -eu

fail() { echo "$1"; exit 1; }

# Runs a command in at most this many seconds of CPU time, which a busy machine doesn't add to.
within() {
  seconds=$1
  shift
  (ulimit -t "$seconds"; exec "$PROGRAM" db "$@" > output) || fail "\`$*\` took over $seconds s, or failed"
}

random='function draw() { seed = seed * 48271 % 2147483647; return seed / 2147483647 } BEGIN { seed = 1 }'

# Makes a store with this many rows, and a column for each of these numbers of values.
make_store() {
  awk -v rows="$1" -v values="$2" "$random"'
    BEGIN {
      width = split(values, counts)
      for (row = 0; row <= rows; row++) {
        for (at = 1; at <= width; at++) {
          printf "%s%s", row ? int(counts[at] * draw() * draw()) : "c" at, at < width ? "," : "\n"
        }
      }
    }' > rows.csv
  rm -rf db
  "$PROGRAM" db create $(head -n 1 rows.csv | tr , ' ')
  "$PROGRAM" db load rows.csv
  "$PROGRAM" db allow 1G
}

# Adds this many questions. Each has up to `most` of the first `width` columns.
ask() {
  awk -v questions="$1" -v most="$2" -v width="$3" "$random"'
    BEGIN {
      while (questions-- > 0) {
        printf "%d", 1 + 50 * draw()
        wanted = 1 + int(most * draw())
        for (at = width; at > 0; at--) if (draw() * at < wanted) { printf " c%d", at; wanted-- }
        print ""
      }
    }' | "$PROGRAM" db history add -
}

# Dozens of these summaries outgrow their estimates, and the picks are made again each time.
make_store 100000 "30 40 4 3 2 6 5 8 2 3 12 2"
ask 1500 6 12
within 60 plan
within 60 apply
[ "$(grep -c '^Found' output)" -ge 20 ] || fail "too few estimates were wrong to show anything"
grep -qx 'The move is over.' output || fail "the move isn't over"

# Hundreds of summaries are built again after a change of rows, or picked among if they've outgrown
# the allowance.
make_store 30000 "30 40 4 3 2 6 5 8 2 3 12 2"
ask 500 6 12
within 60 plan --max-unions 0
within 60 apply
kept=$(ls db | grep -c '^summary-')
[ "$kept" -ge 200 ] || fail "too few were picked to show anything"
within 30 remove c1=0
grep -q '^Summaries up to date' output || fail "the summaries weren't brought up to date"
[ "$(ls db | grep -c '^summary-')" = "$kept" ] || fail "a summary was lost"
"$PROGRAM" db allow "$(cat db/summary-* | wc -c)"
within 30 load rows.csv
grep -q '^Dropped' output || fail "no summary was given up"

# Thousands of summaries are picked here. Work that grows with the cube of that takes minutes.
make_store 5000 "2 2 2 2 2 2 2 2 2 2 2 2 2 2 2 2 2 2 2 2"
ask 40000 4 20
within 60 sizes --max-unions 0
within 60 plan --max-unions 0
[ "$(grep -c '\. build' output)" -ge 4000 ] || fail "too few were picked to show anything"
for command in "report" "history show" "count c1 c2" "apply --steps 50" "report" "repair" \
  "allow 100K"; do
  within 10 $command
done

# These 16 columns are all alike, so the best pick has them all. It's the last mix to be sized.
awk 'BEGIN {
  for (row = 0; row <= 50000; row++) {
    for (at = 1; at <= 16; at++) printf "%s%s", row ? row % 2 : "c" at, at < 16 ? "," : "\n"
  }
}' > rows.csv
rm -r db
"$PROGRAM" db create $(head -n 1 rows.csv | tr , ' ')
"$PROGRAM" db load rows.csv
head -n 1 rows.csv | tr , '\n' | sed 's/^/1 /' | "$PROGRAM" db history add -
"$PROGRAM" db allow 4K
within 60 plan
grep -q ' 980 ' output || fail "the usual limit's pick has changed"
tail -n 1 output | grep -q '^Some mixes' || fail "the best pick was missed in silence"
within 120 plan --max-unions 70000
grep -q ' 3,136 ' output || fail "the best pick was missed"
if grep -q '^Some mixes' output; then fail "every mix was sized, yet there's a warning"; fi
