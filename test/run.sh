#!/bin/sh
# Runs the built program, $PROGRAM, on its default guest of 256 MiB. It runs in an empty folder.
set -eu

# Takes the exit code and a text to expect, and then the program's arguments. A run takes about a
# second, so the time limit only catches dirty tracking that has become far too slow.
expect() {
  expected_code=$1
  expected_text=$2
  shift 2
  code=0
  timeout 60 "$PROGRAM" "$@" > out 2>&1 || code=$?
  if [ "$code" != "$expected_code" ] || ! grep -qF -- "$expected_text" out; then
    echo "$*: expected exit code $expected_code and '$expected_text', but got $code:"
    cat out
    exit 1
  fi
}

expect 0 'Moved at 2.47s, in a pause of 5.226ms'
expect 0 'for the last 2 pages' --workload idle
expect 0 'for the last 27 pages' --workload historian
expect 0 'not shrinking: throttle' --workload camera
expect 1 'Not moved: at a throttle of 99%' --workload flood
expect 0 'for the last 2 pages' --workload flood --max-throttle 100
expect 1 'the link failed in round 1' --cut-link-at 1s
expect 1 'the link failed in the pause' --cut-link-at 2.472s
expect 0 'usage' --help
