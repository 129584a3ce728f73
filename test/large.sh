#!/bin/sh
# Runs large searches through the built program, $PROGRAM.
set -eu
barriers=$(dirname "$0")/../barriers

# These counts were the same before merging had its vector version.
"$PROGRAM" "$barriers/dijkstra.txt" --objects 4 --roots 1 | grep -F 'States seen: 3,362,667.'
"$PROGRAM" "$barriers/dijkstra.txt" --objects 6 --fields 1 | grep -F 'States seen: 2,346,812.'

# These are the counts of the breadth-first search, which takes 5 to 25 seconds for each.
"$PROGRAM" "$barriers/dijkstra.txt" --objects 4 | grep -F 'States seen: 11,537,396.'
"$PROGRAM" "$barriers/steele.txt" --objects 4 | grep -F 'States seen: 12,521,146.'
"$PROGRAM" "$barriers/yuasa.txt" --objects 4 | grep -F 'States seen: 12,567,937.'
"$PROGRAM" "$barriers/hybrid.txt" --objects 4 | grep -F 'States seen: 10,587,868.'
"$PROGRAM" "$barriers/dijkstra.txt" --objects 7 --fields 1 | grep -F 'States seen: 21,415,385.'
"$PROGRAM" "$barriers/dijkstra.txt" --objects 3 --fields 3 | grep -F 'States seen: 8,084,326.'
printf 'new objects: black\nrescan roots: yes\nscan: black first\nblack | any | white | new\n' |
  "$PROGRAM" - --objects 4 | grep -F 'States seen: 28,394,467.'

# So are these, where the flood has to do without one of its shortcuts: roots that move freely, a
# partly scanned object that keeps its color, and writes that split in two.
printf 'new objects: black\nrescan roots: no\nroot, object | any | any | old, new\n' |
  "$PROGRAM" - --objects 4 | grep -F 'States seen: 8,513,536.'
printf 'new objects: white\nrescan roots: yes\nscan: black first\nblack | any | white | holder\n' |
  "$PROGRAM" - --objects 4 --roots 1 | grep -F 'States seen: 14,318,650.'
printf 'new objects: white\nrescan roots: yes\nblack | any | white | new\nobject | white | black | old\n' |
  "$PROGRAM" - --objects 4 --roots 1 | grep -F 'States seen: 3,362,667.'

# The flood once left out writes of nil over nil, and saw only 140,398 of these states.
printf 'new objects: white\nrescan roots: yes\nblack | any | white | new\nblack | nil | nil | holder\n' |
  "$PROGRAM" - --objects 3 | grep -F 'States seen: 147,358.'

# Here an object's fields take all 256 values of the flood's byte for them. This count came from a
# separate program, which visited every state and tried each renaming.
"$PROGRAM" "$barriers/dijkstra.txt" --objects 3 --fields 4 --roots 1 |
  grep -F 'States seen: 161,011,030.'

# The bounds at each edge of what a state can hold find a failure, and give up honestly without one.
for bounds in '7 1 4' '6 2 3' '5 3 1' '4 3 4' '3 4 4'; do
  set -- $bounds
  options="--objects $1 --fields $2 --roots $3"

  code=0
  "$PROGRAM" "$barriers/yuasa-white.txt" $options > out || code=$?
  [ "$code" = 1 ]
  grep -F 'freed in 5 steps' out

  code=0
  "$PROGRAM" "$barriers/yuasa.txt" $options --memory 16M > out || code=$?
  [ "$code" = 3 ]
  grep '^UNFINISHED' out
done

# So do those with threads, whose stacks take the last bits.
for bounds in '7 1 1 4' '7 1 2 2' '6 2 3 1' '4 3 2 2' '4 3 1 3' '3 4 1 4'; do
  set -- $bounds
  options="--objects $1 --fields $2 --roots $3 --threads $4"

  code=0
  "$PROGRAM" "$barriers/yuasa-threads.txt" $options > out || code=$?
  [ "$code" = 1 ]
  grep -F "freed in $((6 + $4)) steps" out

  code=0
  "$PROGRAM" "$barriers/go.txt" $options --memory 4M > out || code=$?
  [ "$code" = 3 ]
  grep '^UNFINISHED' out
done
