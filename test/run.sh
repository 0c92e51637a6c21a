#!/bin/sh
# Tests the output and exit codes of the built program, $PROGRAM. It runs in an empty folder.
set -eu

# Runs a command, saves what it prints in the files out and err, and checks its exit code.
expect_exit() {
  expected_code=$1
  shift
  code=0
  "$@" > out 2> err || code=$?
  if [ "$code" != "$expected_code" ]; then
    echo "$*: expected exit code $expected_code, but got $code: $(cat err)"
    exit 1
  fi
}

expect_text() {
  grep -qF -- "$2" "$1" || { echo "expected '$2' in $1, but got: $(cat "$1")"; exit 1; }
}

examples=$(dirname "$0")/../examples

for name in spiral flowers; do
  expect_exit 0 "$PROGRAM" "$examples/$name.plan" "$name.svg"
  expect_text out 'Setup 1: 0 mismatches'
  expect_text "$name.svg" 'Setup 1: 0 mismatches'
done

expect_exit 2 "$PROGRAM" missing out.svg
expect_text err 'no such file or folder'

# A link counts by its own name, and by what it leads to.
plan=$examples/daisy.plan
cp "$plan" kept.plan
ln kept.plan hard
ln -s kept.plan soft
for name in kept.plan hard soft; do
  expect_exit 2 "$PROGRAM" "$plan" "$name"
  expect_text err "$name wasn't replaced"
  cmp "$plan" kept.plan
done

ln -s made dangling
expect_exit 0 "$PROGRAM" "$plan" dangling
expect_text made '<svg'
ln -s made link.svg
expect_exit 0 "$PROGRAM" "$plan" link.svg

# Devices are written to, and pipes and folders can't be.
expect_exit 0 "$PROGRAM" "$plan" /dev/null
"$PROGRAM" "$plan" /dev/stdout | cat > piped
expect_text piped '</svg>'
mkfifo pipe
mkdir folder
for name in pipe folder missing/sheet kept.plan/sheet; do
  expect_exit 3 "$PROGRAM" "$plan" "$name"
done

expect_exit 0 "$PROGRAM" --help
expect_text out usage
