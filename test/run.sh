#!/bin/sh
# Tests the output and exit codes of the built program, $PROGRAM. It runs in an empty folder.
# sources.sh tests saving from each kind of input.
set -eu

# Runs a command, saves what it prints in the files out and err, and checks its exit code.
expect_exit() {
  expected_code=$1
  shift
  code=0
  "$@" > out 2> err || code=$?
  if [ "$code" != "$expected_code" ]; then
    echo "$*: expected exit code $expected_code, but got $code: $(cat err)"
    exit 1
  fi
}

expect_text() {
  grep -qF -- "$2" "$1" || { echo "expected '$2' in $1, but got: $(cat "$1")"; exit 1; }
}

printf '12.50\n19.05\n240.00\n' > receipts
cp receipts original

expect_exit 0 "$PROGRAM" 271.55 receipts
expect_text out 'as expected'

expect_exit 0 "$PROGRAM" 263.45 receipts
expect_text out 'line 2: 19.05 -> 10.95 (swapped pair)'

expect_exit 1 "$PROGRAM" 1,000 < receipts
expect_text out '728.45 less'

expect_exit 2 "$PROGRAM" 1 missing
expect_text err 'no such file or folder'

expect_exit 2 "$PROGRAM" 1 < .
expect_text err "it's a folder"

if [ -c /dev/full ]; then
  expect_exit 101 sh -c '"$0" 263.45 receipts > /dev/full' "$PROGRAM"
  expect_text err 'the output is incomplete'
fi

expect_exit 0 "$PROGRAM" --help
expect_text out usage
expect_text out --wide
expect_text out '--fix LINE'
expect_text out '--save OUT'
expect_text out 'ordinary file'

# OUT is printed as it was given, even if that isn't UTF-8.
name=$(printf 'M\344rz')
expect_exit 0 "$PROGRAM" 263.45 receipts --fix 2 --save "$name"
printf 'Saved %s with line 2: 19.05 -> 10.95 (swapped pair)\n' "$name" | cmp - out

# Nothing is saved in a missing folder, over a folder or to standard output.
for name in nowhere/fixed . /dev/stdout; do
  expect_exit 2 "$PROGRAM" 263.45 receipts --fix 2 --save "$name"
  test ! -s out
done
test ! -e nowhere

# Once OUT has been replaced, the exit code can't be 1 or 2.
if [ -c /dev/full ]; then
  expect_exit 101 sh -c '"$0" 263.45 receipts --fix 2 --save unannounced > /dev/full' "$PROGRAM"
  expect_text err 'the copy was saved'
  sed 's/19.05/10.95/' receipts | cmp - unannounced
fi

cmp receipts original
