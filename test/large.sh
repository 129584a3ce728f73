#!/bin/sh
# Runs large searches through the built program, $PROGRAM.
set -eu
barriers=$(dirname "$0")/../barriers

# These counts were the same before merging had its vector version.
"$PROGRAM" "$barriers/dijkstra.txt" --objects 4 --roots 1 | grep -F 'States seen: 3,362,667.'
"$PROGRAM" "$barriers/dijkstra.txt" --objects 6 --fields 1 | grep -F 'States seen: 2,346,812.'

# The bounds at each edge of what a state can hold find a failure, and give up honestly without one.
for bounds in '7 1 4' '6 2 3' '5 3 1' '4 3 4' '3 4 4'; do
  set -- $bounds
  options="--objects $1 --fields $2 --roots $3"

  code=0
  "$PROGRAM" "$barriers/yuasa-white.txt" $options > out || code=$?
  [ "$code" = 1 ]
  grep -F 'freed in 5 steps' out

  code=0
  "$PROGRAM" "$barriers/yuasa.txt" $options --memory 16M > out || code=$?
  [ "$code" = 3 ]
  grep '^UNFINISHED' out
done
