#!/bin/sh
# Merging lets --proved exhaust bounds that are beyond --no-merge. The count is the flood's too.
set -eu
"$PROGRAM" "$(dirname "$0")/../barriers/dijkstra.txt" --objects 4 --proved > out
grep -F 'States seen: 11,537,396.' out
