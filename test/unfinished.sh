#!/bin/sh
# Tests unfinished reports that take too many states for the tests in src/.
. "$(dirname "$0")/expect.sh"

# Takes the arguments, the steps that are safe, and the lines that follow those.
expect_unfinished() {
  expect_exit 3 "$PROGRAM" $1
  safe="No ordering of up to $2 steps frees a reachable object."
  shift 2
  printf '%s\n' "$unfinished" "$safe" "$@" | diff - out
}

# With 4 objects, 2 fields and 1 root, it takes 14 steps to fail.
cat > fails-late << 'END'
new objects: black
rescan roots: yes
scan: black first
object, root | white | nil, gray, black | old
white, gray  | white | white            | old
black        | white | white            | holder
END

likely='A failure is likely: run it with a larger --memory to look for it.'
expect_unfinished 'fails-late --objects 4 --roots 1 --memory 64M' 11 "$likely" \
  'Bounds: 4 objects with 2 fields each, and 1 root. States seen: 6,646,378.'

# The flood can't take 6 objects, and meets the loss in one of the smaller searches.
expect_unfinished 'fails-late --objects 6 --roots 1 --memory 32M' 9 "$likely" \
  'Bounds: 6 objects with 2 fields each, and 1 root. States seen: 3,305,490.'

expect_unfinished 'fails-late --objects 4 --roots 1 --memory 32M --proved' 10 \
  'Bounds: 4 objects with 2 fields each, and 1 root. States seen: 3,299,397.'

# The flood has room in the first of these, but not in the second, and the third has no flood.
expect_unfinished 'fails-late --roots 1 --memory 10M' 9 "$likely" \
  'Bounds: 4 objects with 2 fields each, and 1 root. States seen: 997,637.'
expect_unfinished 'fails-late --roots 1 --memory 9M' 9 \
  'Bounds: 4 objects with 2 fields each, and 1 root. States seen: 897,380.'
expect_unfinished 'fails-late --roots 1 --memory 10M --no-merge' 8 \
  'Bounds: 4 objects with 2 fields each, and 1 root. States seen: 1,009,819.'

cat > needs-four << 'END'
new objects: gray
rescan roots: no
gray  | white | any              | old
white | white | nil, white, gray | old
END

# With --proved, 3 objects with 3 fields are unfinished, and they come before 4 objects with 1.
smaller='It does fail within smaller bounds: run it with --objects 4 --fields 1 to see how.'
expect_unfinished 'needs-four --objects 4 --fields 3 --memory 16M --proved' 8 "$smaller" \
  'Bounds: 4 objects with 3 fields each, and 2 roots. States seen: 1,637,030.'

# Here a flood meets the loss too, but bounds that do fail say more.
expect_unfinished 'needs-four --objects 4 --fields 3 --memory 64M' 9 "$smaller" \
  'Bounds: 4 objects with 3 fields each, and 2 roots. States seen: 6,676,415.'
