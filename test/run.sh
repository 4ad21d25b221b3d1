#!/bin/sh
# Tests the output and exit codes of the built program, $PROGRAM. It runs in an empty folder.
set -eu

# Runs a command, saves what it prints in the files out and err, and checks its exit code.
expect_exit() {
  expected_code=$1
  shift
  code=0
  "$@" > out 2> err || code=$?
  if [ "$code" != "$expected_code" ]; then
    echo "$*: expected exit code $expected_code, but got $code: $(cat err)"
    exit 1
  fi
}

expect_text() {
  grep -qF -- "$2" "$1" || { echo "expected '$2' in $1, but got: $(cat "$1")"; exit 1; }
}

printf 'board\n.x.\nend\npart R1 A1 A3\n' > good
expect_exit 0 "$PROGRAM" --connections good
expect_text out 'R1.1 (alone)'

printf 'board\n....\nend\npart R1 A1 A3\n' > shorted
expect_exit 1 "$PROGRAM" - < shorted
expect_text out 'Fix: drill out A2 (back A3)'

expect_exit 1 "$PROGRAM" --fix-to kept --skip 1 shorted
expect_text out 'Not made: 1.'
cmp shorted kept

expect_exit 0 "$PROGRAM" --fix-to - shorted
expect_text out '.x..'
expect_text err 'Wrote -: 1 fix made, 0 faults left.'

# A link to the layout stays a link, and the file that it leads to is replaced.
mv out fixed
ln -s shorted alias
expect_exit 0 "$PROGRAM" --fix-to alias alias
test -L alias
cmp shorted fixed

expect_exit 2 "$PROGRAM" --fix-to missing/new good
test ! -s out

expect_exit 2 "$PROGRAM" missing
expect_text err 'no such file or folder'

expect_exit 0 "$PROGRAM" --help
expect_text out usage
expect_text out 'as in --fix-to new.txt'
expect_text out 'as in --fix-to new.txt --skip 2,6'
