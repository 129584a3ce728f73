#!/bin/sh
# Merging lets --proved exhaust bounds that are beyond --no-merge. The count is the flood's too.
set -eu
"$PROGRAM" "$(dirname "$0")/../barriers/dijkstra.txt" --objects 4 --proved > out
grep -F 'States seen: 11,537,396.' out

# Tables with threads always get that search. This is Go's barrier at the default bounds.
"$PROGRAM" "$(dirname "$0")/../barriers/go.txt" > out
grep -Fx 'Bounds: 3 objects with 2 fields each, and 2 threads with 2 roots each. States seen: 2,601,556.' out
