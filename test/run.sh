#!/bin/sh
# Tests the output and exit codes of the built program, $PROGRAM. It runs in an empty folder.
set -eu

# Runs a command, saves what it prints in the files out and err, and checks its exit code.
expect_exit() {
  expected_code=$1
  shift
  code=0
  "$@" > out 2> err || code=$?
  if [ "$code" != "$expected_code" ]; then
    echo "$*: expected exit code $expected_code, but got $code: $(cat err)"
    exit 1
  fi
}

expect_text() {
  grep -qF -- "$2" "$1" || { echo "expected '$2' in $1, but got: $(cat "$1")"; exit 1; }
}

printf '0 HEAD\n0 @I1@ INDI\n1 NAME Ann\n0 TRLR\n' > in
printf 'I1\tAnn\t\twithheld: may be living\n' > expected
expect_exit 0 "$PROGRAM" list in
diff expected out

cp in original
expect_exit 2 "$PROGRAM" cut - -a I1 -o in < in
expect_text err 'is the tree itself'
ln -s in link
expect_exit 2 "$PROGRAM" cut in -a I1 -o link
cmp in original

expect_exit 0 "$PROGRAM" cut - -a I1 -o side < in
cat in | expect_exit 0 "$PROGRAM" cut - -a I1
cmp side out

expect_exit 2 "$PROGRAM" list missing
expect_text err 'no such file or folder'

expect_exit 0 "$PROGRAM" --help
expect_text out usage
