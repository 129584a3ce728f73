#!/bin/sh
# Runs the proved search at the default bounds.
. "$(dirname "$0")/expect.sh"

# Merging lets --proved exhaust bounds that are beyond --no-merge. The count is the flood's too.
expect_exhausted 11,537,396 "$barriers/dijkstra.txt" --objects 4 --proved

# Tables with threads always get that search.
expect_exit 0 "$PROGRAM" "$barriers/go.txt"
expect_line out 'Bounds: 3 objects with 2 fields each, and 2 threads with 2 roots each. States seen: 2,601,556.'
