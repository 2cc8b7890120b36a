#!/bin/sh
# Tries the built program, $PROGRAM, on real files. It runs in an empty folder.
set -eu
examples=$(dirname "$0")/../examples

# Runs a command, saves what it prints in the files out and err, and checks its exit code.
expect_exit() {
  expected_code=$1
  shift
  code=0
  "$@" > out 2> err || code=$?
  if [ "$code" != "$expected_code" ]; then
    echo "$*: expected exit code $expected_code, but got $code: $(cat err)"
    exit 1
  fi
}

expect_exit 0 "$PROGRAM" compile "$examples/navels.rules" navels.tbl
expect_exit 3 "$PROGRAM" compile "$examples/navels.rules" navels.tbl

expect_exit 0 "$PROGRAM" rules navels.tbl
mv out recovered.rules
expect_exit 0 "$PROGRAM" compile recovered.rules again.tbl
cmp navels.tbl again.tbl

expect_exit 1 "$PROGRAM" check navels.tbl "$examples/buyer.txt"
grep -q 'too light at 160 g to 169 g$' out

# Output that's lost is an error, whatever the verdict would have been.
without_output() { "$@" >&-; }
echo 'outlet 1: color at least 75' > easy.txt
cp "$examples/buyer.txt" strict.txt
for command in 'rules navels.tbl' 'check navels.tbl easy.txt' 'check navels.tbl strict.txt' \
  '--help' 'help' 'check --help'; do
  expect_exit 3 without_output "$PROGRAM" $command
  grep -q '^outlets: the output is incomplete: ' err
done

expect_exit 0 "$PROGRAM" repair navels.tbl strict.txt repaired.tbl 2 3
expect_exit 0 "$PROGRAM" check repaired.tbl strict.txt

# A repair saves before it prints, so losing its output leaves the table.
expect_exit 3 without_output "$PROGRAM" repair navels.tbl strict.txt unreported.tbl 2 3
grep -q '^outlets: the output is incomplete: ' err
cmp repaired.tbl unreported.tbl

# A sandbox that can't start stops the program before main, with the exit code of a wrong input.
# README.md tells a script to go by how the message begins.
expect_exit 2 "$PROGRAM" rules easy.txt
grep -q '^outlets: ' err
cp "$PROGRAM" alone
for command in 'rules navels.tbl' 'check navels.tbl easy.txt' 'compile recovered.rules unsaved.tbl' \
  'repair navels.tbl easy.txt unsaved.tbl 2' '--help'; do
  expect_exit 2 ./alone $command
  head -n 1 err | grep -q '^stopped: '
  test ! -s out
  test ! -e unsaved.tbl
done
