#!/bin/sh
# Tests the output and exit codes of the built program, $PROGRAM. It runs in an empty folder.
set -eu

# Runs a command, saves what it prints in the files out and err, and checks its exit code.
expect_exit() {
  expected_code=$1
  shift
  code=0
  "$@" > out 2> err || code=$?
  if [ "$code" != "$expected_code" ]; then
    echo "$*: expected exit code $expected_code, but got $code: $(cat err)"
    exit 1
  fi
}

expect_text() {
  grep -qF -- "$2" "$1" || { echo "expected '$2' in $1, but got: $(cat "$1")"; exit 1; }
}

printf '12.50\n19.05\n240.00\n' > receipts
cp receipts original

expect_exit 0 "$PROGRAM" 271.55 receipts
expect_text out 'as expected'

expect_exit 0 "$PROGRAM" 263.45 receipts
expect_text out 'line 2: 19.05 -> 10.95 (swapped pair)'

expect_exit 1 "$PROGRAM" 1,000 < receipts
expect_text out '728.45 less'

expect_exit 2 "$PROGRAM" 1 missing
expect_text err 'no such file or folder'

expect_exit 2 "$PROGRAM" 1 < .
expect_text err "it's a folder"

if [ -c /dev/full ]; then
  expect_exit 101 sh -c '"$0" 263.45 receipts > /dev/full' "$PROGRAM"
  expect_text err 'the output is incomplete'
fi

expect_exit 0 "$PROGRAM" --help
expect_text out usage
expect_text out --wide
expect_text out '--fix LINE'
expect_text out '--save OUT'
expect_text out 'ordinary file'

# A copy is saved from a file, a redirection or a pipe.
printf '12.50\n10.95\n240.00\n' > right
for command in '"$@" receipts' '"$@" < receipts' 'cat receipts | "$@"' \
    'cat receipts | "$@" /dev/stdin'; do
  rm -f fixed
  expect_exit 0 sh -c "$command" sh "$PROGRAM" 263.45 --fix 2 --save fixed
  expect_text out 'Saved fixed with line 2: 19.05 -> 10.95 (swapped pair)'
  cmp fixed right
done

# OUT is printed as it was given, even if that isn't UTF-8.
name=$(printf 'M\344rz')
expect_exit 0 "$PROGRAM" 263.45 receipts --fix 2 --save "$name"
printf 'Saved %s with line 2: 19.05 -> 10.95 (swapped pair)\n' "$name" | cmp - out

for name in nowhere/fixed . /dev/stdout; do
  expect_exit 2 "$PROGRAM" 263.45 receipts --fix 2 --save "$name"
  test ! -s out
done
test ! -e nowhere

# Once OUT has been replaced, the exit code can't be 1 or 2.
if [ -c /dev/full ]; then
  expect_exit 101 sh -c '"$0" 263.45 receipts --fix 2 --save unannounced > /dev/full' "$PROGRAM"
  expect_text err 'the copy was saved'
  cmp unannounced right
fi

# It never replaces the original, by any name.
ln -s receipts soft
ln receipts hard
for name in receipts "$PWD/receipts" soft hard; do
  for command in '"$@" receipts' '"$@" soft' '"$@" < receipts' '"$@" /dev/stdin < receipts' \
      'cat receipts | "$@"'; do
    expect_exit 2 sh -c "$command" sh "$PROGRAM" 263.45 --fix 2 --save "$name"
    expect_text err "can't save the copy"
    test ! -s out
    cmp "$name" original
  done
done

# Nor does it replace a file whose heading the shell has skipped.
{ echo Amount; cat receipts; } > headed
cp headed headed.before
{ read -r heading; expect_exit 2 "$PROGRAM" 263.45 --fix 2 --save headed; } < headed
expect_text err 'already there'
cmp headed headed.before

cmp receipts original

# A new copy is private, unless FILE is an ordinary file that its group and others may both read.
expect_mode() {
  rm -f fixed
  expect_exit 0 sh -c "$2" sh "$PROGRAM" 263.45 --fix 2 --save fixed
  [ "$(ls -l fixed | cut -c2-10)" = "$1" ] || { echo "$2: expected mode $1: $(ls -l fixed)"; exit 1; }
}

umask 022
expect_mode rw------- 'chmod 600 receipts; "$@" receipts'
expect_mode rw------- 'chmod 640 receipts; "$@" soft'
expect_mode rw-r--r-- 'chmod 644 receipts; "$@" soft'
expect_mode rw------- '"$@" < receipts'
expect_mode rw------- '"$@" /dev/stdin < receipts'
expect_mode rw------- 'cat receipts | "$@" /dev/stdin'
