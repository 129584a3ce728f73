#!/bin/sh
# Tests the output and exit codes of the built program.
. "$(dirname "$0")/expect.sh"

expect_exit 0 "$PROGRAM" "$barriers/dijkstra.txt"
expect_text out 'EXHAUSTED'

expect_exit 1 "$PROGRAM" - < "$barriers/dijkstra-no-rescan.txt"
expect_text out 'freed in 7 steps'

expect_exit 3 "$PROGRAM" "$barriers/dijkstra.txt" --memory 200K
expect_text out 'UNFINISHED'

# Each kind of report is the same on any number of cores.
for search in '0 steele.txt' '1 dijkstra-no-rescan.txt' '3 dijkstra.txt --memory 2M' \
  '3 dijkstra-no-rescan.txt --memory 48K'; do
  set -- $search
  verdict=$1 table=$2
  shift 2
  for cores in 1 3 4; do
    expect_exit "$verdict" env STET_CORES=$cores "$PROGRAM" "$barriers/$table" --objects 4 "$@"
    mv out "on-$cores"
    diff on-1 "on-$cores"
  done
done

expect_exit 2 "$PROGRAM" missing
expect_text err 'no such file or folder'

# It stops reading at the limit, so the writer is cut off.
{ head -c 10000000 /dev/zero || touch cut-off; } | expect_exit 2 "$PROGRAM" -
expect_text err 'a table can be at most 128K'
[ -e cut-off ]

expect_exit 0 "$PROGRAM" --help
expect_text out usage
expect_text out '4 by default or 3 with threads'
expect_text out 'to confirm an EXHAUSTED'
