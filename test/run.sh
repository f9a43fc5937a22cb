#!/bin/sh
# Runs the built program, $PROGRAM, from an empty folder.
set -eu

"$PROGRAM" db create term department level residency
"$PROGRAM" db report | grep -q 'term, department, level, residency'
