#!/bin/sh
# Runs large searches through the built program.
. "$(dirname "$0")/expect.sh"

# These are the counts of the breadth-first search, which takes up to 25 seconds for each.
expect_exhausted 3,362,667 "$barriers/dijkstra.txt" --objects 4 --roots 1
expect_exhausted 2,346,812 "$barriers/dijkstra.txt" --objects 6 --fields 1
expect_exhausted 11,537,396 "$barriers/dijkstra.txt" --objects 4
expect_exhausted 12,521,146 "$barriers/steele.txt" --objects 4
expect_exhausted 12,567,937 "$barriers/yuasa.txt" --objects 4
expect_exhausted 10,587,868 "$barriers/hybrid.txt" --objects 4
expect_exhausted 21,415,385 "$barriers/dijkstra.txt" --objects 7 --fields 1
expect_exhausted 8,084,326 "$barriers/dijkstra.txt" --objects 3 --fields 3
printf 'new objects: black\nrescan roots: yes\nscan: black first\nblack | any | white | new\n' > table
expect_exhausted 28,394,467 table --objects 4

# So are these, where the flood has to do without one of its shortcuts: roots that move freely, a
# partly scanned object that keeps its color, and writes that split in two.
printf 'new objects: black\nrescan roots: no\nroot, object | any | any | old, new\n' > table
expect_exhausted 8,513,536 table --objects 4
printf 'new objects: white\nrescan roots: yes\nscan: black first\nblack | any | white | holder\n' > table
expect_exhausted 14,318,650 table --objects 4 --roots 1
printf 'new objects: white\nrescan roots: yes\nblack | any | white | new\nobject | white | black | old\n' > table
expect_exhausted 3,362,667 table --objects 4 --roots 1

# Without writes of nil over nil, this table would have only 140,398 states.
printf 'new objects: white\nrescan roots: yes\nblack | any | white | new\nblack | nil | nil | holder\n' > table
expect_exhausted 147,358 table --objects 3

# Here an object's fields take all 256 values of the flood's byte for them. The count is that of a
# separate program, which visits every state and tries each renaming.
expect_exhausted 161,011,030 "$barriers/dijkstra.txt" --objects 3 --fields 4 --roots 1

# The bounds at each edge of what a state can hold find a failure, and give up honestly without one.
for bounds in '7 1 4' '6 2 3' '5 3 1' '4 3 4' '3 4 4'; do
  set -- $bounds
  options="--objects $1 --fields $2 --roots $3"

  expect_exit 1 "$PROGRAM" "$barriers/yuasa-white.txt" $options
  expect_text out 'freed in 5 steps'

  expect_exit 3 "$PROGRAM" "$barriers/yuasa.txt" $options --memory 16M
  expect_line out "$unfinished"
done

# So do those with threads, whose stacks take the last bits.
for bounds in '7 1 1 4' '7 1 2 2' '6 2 3 1' '4 3 2 2' '4 3 1 3' '3 4 1 4'; do
  set -- $bounds
  options="--objects $1 --fields $2 --roots $3 --threads $4"

  expect_exit 1 "$PROGRAM" "$barriers/yuasa-threads.txt" $options
  expect_text out "freed in $((6 + $4)) steps"

  expect_exit 3 "$PROGRAM" "$barriers/go.txt" $options --memory 4M
  expect_line out "$unfinished"
done
