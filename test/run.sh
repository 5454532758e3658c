#!/bin/sh
# Tests the output and exit codes of the built program, $PROGRAM. It runs in an empty folder.
set -eu

# Runs a command, saves what it prints in the files out and err, and checks its exit code.
expect_exit() {
  expected_code=$1
  shift
  code=0
  "$@" > out 2> err || code=$?
  if [ "$code" != "$expected_code" ]; then
    echo "$*: expected exit code $expected_code, but got $code: $(cat err)"
    exit 1
  fi
}

expect_text() {
  grep -qF -- "$2" "$1" || { echo "expected '$2' in $1, but got: $(cat "$1")"; exit 1; }
}

mkdir src
printf 'a;\nb;\n' > src/a.c
printf 'SF:/ci/src/a.c\nDA:1,1\nDA:2,0\nend_of_record\n' > unit.info

# Links aren't followed, so this file isn't counted twice, and the loop is harmless.
ln -s a.c src/link.c
ln -s .. src/loop
ln -s ../unit.info src/.gitignore

expect_exit 0 "$PROGRAM" report --assume-current unit.info
expect_text out '1/2  50.0%       0/0  -  (total)'

# Looking for a job's files in a hidden folder isn't stopped by a link, or a name that's too long.
mkdir .cache
ln -s ../src .cache/link
printf 'SF:/ci/%s\nDA:1,1\nend_of_record\n' src/a.c .cache/link/a.c ".cache/$(printf %0300d 0)" > odd.info
expect_exit 0 "$PROGRAM" report --assume-current odd.info

expect_exit 1 "$PROGRAM" report unit.info
expect_text out 'PROBLEM: left out records with no stamp'

expect_exit 2 "$PROGRAM" report missing
expect_text err 'no such file or folder'

# A job mustn't pass with a stamped tracefile that was never written.
if [ -c /dev/full ]; then
  expect_exit 3 sh -c '"$PROGRAM" stamp unit.info > /dev/full'
  expect_text err 'the output is incomplete'
fi

expect_exit 0 "$PROGRAM" --help
expect_text out usage
