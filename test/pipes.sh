#!/bin/sh
# A command that's waiting for a pipe holds up no other, which may be the one at the pipe's far end.
set -eu

demo=$(dirname "$0")/../demo

sh "$demo/enrollments.sh" 20000 > rows.csv
"$PROGRAM" planned create term department level residency
"$PROGRAM" planned load rows.csv
"$PROGRAM" planned history add "$demo/questions.log"
"$PROGRAM" planned allow 1M
"$PROGRAM" planned plan

# Nothing ever comes out of `silent`, and nothing more goes into `full`.
mkfifo silent full
exec 3<> silent 4<> full
dd if=/dev/zero of=full bs=4096 oflag=nonblock 2> /dev/null || true

status=0
for command in "load -" "load silent" "load rows.csv" "count term" "count term --explain" \
  "count term --explain --no-record" "count age" "history show" "history add -" "sizes" \
  "allow 8K" "plan" "apply" "repair" "report" "remove level=masters" "replace - level=masters" \
  "replace silent level=masters" "rename level masters graduate"; do
  rm -rf db
  cp -R planned db
  "$PROGRAM" db $command <&3 >&4 2>&4 &
  waiting=$!
  sleep 0.5
  timeout 5 "$PROGRAM" db count > /dev/null || { echo "\`$command\` holds up a count"; status=1; }
  kill -KILL "$waiting"
  wait "$waiting" 2> /dev/null || true
done

exit "$status"
