# The checks that the scripts here share. They run the built program, $PROGRAM, in an empty folder.
set -eu
barriers=$(dirname "$0")/../barriers

# Runs a command, saves what it prints in the files out and err, and checks its exit code.
expect_exit() {
  expected_code=$1
  shift
  code=0
  "$@" > out 2> err || code=$?
  if [ "$code" != "$expected_code" ]; then
    echo "$*: expected exit code $expected_code, but got $code: $(cat out err)"
    exit 1
  fi
}

# Each of these takes a file, and some text that it has to have: anywhere, or as a whole line.
expect_text() {
  grep -qF -- "$2" "$1" || { echo "expected '$2' in $1, but got: $(cat "$1")"; exit 1; }
}

expect_line() {
  grep -qFx -- "$2" "$1" || { echo "expected the line '$2' in $1, but got: $(cat "$1")"; exit 1; }
}

# Takes a count of states, and then the program's arguments.
expect_exhausted() {
  states=$1
  shift
  expect_exit 0 "$PROGRAM" "$@"
  expect_text out "States seen: $states."
}

unfinished='UNFINISHED: the memory limit was reached, so longer orderings may still fail.'
