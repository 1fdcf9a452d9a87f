#!/bin/sh
# Tests the output and exit codes of the built program, $PROGRAM. It runs in an empty folder.
set -eu

# Runs a command, saves what it prints in the files out and err, and checks its exit code.
expect_exit() {
  expected_code=$1
  shift
  code=0
  "$@" > out 2> err || code=$?
  if [ "$code" != "$expected_code" ]; then
    echo "$*: expected exit code $expected_code, but got $code: $(cat err)"
    exit 1
  fi
}

expect_text() {
  grep -qF -- "$2" "$1" || { echo "expected '$2' in $1, but got: $(cat "$1")"; exit 1; }
}

protocol=$(dirname "$0")/../protocols/bradford.txt

expect_exit 0 "$PROGRAM" plan "$protocol"
expect_text out '28 transfers, using 14 of 96 tips'

expect_exit 2 "$PROGRAM" plan missing
expect_text err 'no such file or folder'

expect_exit 0 "$PROGRAM" --help
expect_text out usage

expect_each_transfer_once() {
  grep -o '"transfer":[0-9]*' "$1" | cut -d: -f2 | sort -n > logged
  seq "$2" | diff - logged
}

expect_exit 0 "$PROGRAM" run "$protocol" --log whole.jsonl --speed 100 --stall left:20-200
expect_text out 'transfers: 28 done'
expect_each_transfer_once whole.jsonl 28

expect_exit 2 "$PROGRAM" run "$protocol" --log whole.jsonl
expect_each_transfer_once whole.jsonl 28

"$PROGRAM" run "$protocol" --log stopped.jsonl > out 2> err &
run=$!
for _ in $(seq 300); do
  if grep -qs 'tip taken' stopped.jsonl; then break; fi
  sleep 0.1
done
kill -TERM "$run"
code=0
wait "$run" || code=$?
[ "$code" = 143 ]
expect_text out 'the run was canceled'
expect_each_transfer_once stopped.jsonl 28
