#!/bin/sh
# Tests the output and exit codes of the built program, $PROGRAM. It runs in an empty folder.
set -eu

# Runs a command, saves what it prints in the files out and err, and checks its exit code.
expect_exit() {
  expected_code=$1
  shift
  code=0
  "$@" > out 2> err || code=$?
  if [ "$code" != "$expected_code" ]; then
    echo "$*: expected exit code $expected_code, but got $code: $(cat err)"
    exit 1
  fi
}

expect_text() {
  grep -qF -- "$2" "$1" || { echo "expected '$2' in $1, but got: $(cat "$1")"; exit 1; }
}

example=$(dirname "$0")/../example/kupu.bdf
words=$(dirname "$0")/../example/words.txt

expect_exit 0 "$PROGRAM" "$example" fonts
expect_text out 'bold: 69 styled, 0 unchanged'
expect_text fonts/bold.bdf 'STARTCHAR amacron'

# The example's word list, as README.md runs it.
expect_exit 3 "$PROGRAM" "$example" cut --words "$words" --width 120 --borrow
expect_text out 'U+00E9 from U+0065'
expect_text out 'line 5, whakawhanaungatanga: 148 pixels wide'

# A link is another name for the regular font, so it mustn't be replaced either.
ln -s fonts/bold.bdf regular.bdf
cp fonts/bold.bdf before
expect_exit 2 "$PROGRAM" regular.bdf fonts
expect_text err 'would replace the regular font'
cmp before fonts/bold.bdf

# The same goes for the word list.
echo kaka > fonts/proof.png
ln -s fonts/proof.png words.txt
expect_exit 2 "$PROGRAM" "$example" fonts --words words.txt
expect_text err 'proof.png would replace the word list'
echo kaka | cmp - words.txt

expect_exit 0 "$PROGRAM" --help
expect_text out usage
