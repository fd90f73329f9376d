#!/bin/sh
# Runs the built program, $PROGRAM, on guests of real sizes. It runs in an empty folder.
set -eu

# Takes the exit code and a text to expect, and then the program's arguments. A run takes a second or
# two, so the time limit only catches dirty tracking that has become far too slow.
expect() {
  expected_code=$1
  expected_text=$2
  shift 2
  code=0
  timeout 20 "$PROGRAM" "$@" > out 2>&1 || code=$?
  if [ "$code" != "$expected_code" ] || ! grep -qF -- "$expected_text" out; then
    echo "$*: expected exit code $expected_code and '$expected_text', but got $code:"
    cat out
    exit 1
  fi
}

expect 0 'Moved at 2.47s, in a pause of 5.226ms'
expect 0 'for the last 2 pages' --workload idle
expect 0 'for the last 27 pages' --workload historian
expect 0 'not shrinking: throttle' --workload camera
expect 1 'Not moved: at a throttle of 99%' --workload flood
expect 0 'for the last 2 pages' --workload flood --max-throttle 100
expect 1 'the link failed in round 1' --cut-link-at 1s
expect 1 'the link failed in the pause' --cut-link-at 2.472s
expect 0 'usage' --help

# These use all cores and real vectors, which the other tests don't. The first three answers are
# those of the program before it was tuned. The flood's is newer: it's what the tuned program gave
# once a hopeless round had to gain over 1%.
expect 0 'Moved at 288.77s, in a pause of 9.499ms' --memory 512M --workload historian --bandwidth 100
expect 0 'made 1,151,635 of its usual 1,220,100' --memory 512M --workload database --bandwidth 100
expect 0 'made 3,527,801 of its usual 4,414,800' --memory 512M --workload camera --bandwidth 100
expect 1 'the 53,419 pages left' --memory 512M --workload flood
expect 0 'equaled the original' --memory 4G

# A tight limit on the pause takes more rounds, which stay quick with a large guest.
expect 0 'in a pause of 0.367ms' --memory 4G --max-throttle 100 --max-pause 367us
expect 1 "can't cross within a pause of 0.367ms" --memory 4G --max-pause 367us

# These writes are too many to replay in one stage.
expect 0 'equaled the original' --memory 8M --workload flood --max-throttle 100

# However long the guest has run, it's quick to find that it stays.
expect 1 'own pages need a pause' --workload flood --before 10h --bandwidth 5
expect 1 'the link failed in round 1' --workload flood --before 10h --cut-link-at 10ms
expect 1 'Not moved: at a throttle of 99%' --workload flood --before 10h

# The longest wait has 3,600,000 tries, which stay quick with a large guest or very many outages.
expect 1 'still silent at 3601s' --memory 64G --workload idle --tick 1ms --cut-link-at 1s --wait-for-link 1h
blips=$(seq -f '--outage=%.0fms+60ms' 1000 50 1000950)
# shellcheck disable=SC2086
expect 0 'silent from 1s to 1001.01s' --workload idle --tick 1ms --wait-for-link 1h $blips

# A flood makes billions of writes while it waits.
for memory in 4G 512M 256M; do
  for tick in 10ms 1ms; do
    expect 1 'still silent at 3601s' --workload flood --memory $memory --tick $tick --cut-link-at 1s --wait-for-link 1h
  done
done

# However busy the job is, a silence is quick, whether or not it ends.
for workload in historian database camera flood; do
  busy="--workload $workload --rate 100000000 --wait-for-link 1h"
  # shellcheck disable=SC2086
  {
    expect 1 'still silent at 3600.01s' $busy --memory 64G --cut-link-at 10ms
    expect 1 'still silent at 3600.01s' $busy --memory 64G --outage 10ms+2h
    expect 1 'silent from 10ms to 3540.01s' $busy --memory 1G --outage 10ms+59m --cut-link-at 3540.1s
  }
done
