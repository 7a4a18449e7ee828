#!/bin/sh
# Tests the output and exit codes of the built program, $PROGRAM. It runs in an empty folder.
set -eu

# Runs a command, saves what it prints in the files out and err, and checks its exit code.
expect_exit() {
  expected_code=$1
  shift
  code=0
  "$@" > out 2> err || code=$?
  if [ "$code" != "$expected_code" ]; then
    echo "$*: expected exit code $expected_code, but got $code: $(cat err)"
    exit 1
  fi
}

expect_text() {
  grep -qF -- "$2" "$1" || { echo "expected '$2' in $1, but got: $(cat "$1")"; exit 1; }
}

printf 'multiply by opacity\ndivide by opacity\n' > faint
expect_exit 0 "$PROGRAM" trace faint 190 120 70 --opacity 2
expect_text out 'comes out as (128, 128, 128)'

expect_exit 2 "$PROGRAM" trace missing 0
expect_text err 'no such file or folder'

expect_exit 0 "$PROGRAM" --help
expect_text out usage

expect_full_disk() {
  expect_exit 3 sh -c '"$PROGRAM" "$@" > /dev/full' - "$@"
  expect_text err 'pixel-lab: the output is incomplete: "standard output": the disk is full'
}

expect_full_disk --help
expect_full_disk report --help
expect_full_disk -h
expect_full_disk help
expect_full_disk help shades
expect_full_disk trace faint -h
expect_full_disk report faint
expect_full_disk shades faint --opacity 2
expect_full_disk trace faint 0 --opacity 2
expect_full_disk fit faint
expect_full_disk fit faint --within 255 --pipeline

# The message may be lost too.
expect_exit 3 sh -c '"$PROGRAM" --help > /dev/full 2>&1'
