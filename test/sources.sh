#!/bin/bash
# Tests what $PROGRAM may replace, and the mode of a new copy, for each way that a shell can hand it
# a column.
set -eu
umask 022

complain() {
  echo "$size lines, by $way: $1: $(cat err)"
  exit 1
}

# Fixes the column that $way hands over, saving it at $2, and checks that the exit code is $1.
save() {
  code=0
  bash -c "$way" bash "$PROGRAM" "$total" --fix 1 --save "$2" > out 2> err || code=$?
  [ "$code" = "$1" ] || complain "expected exit code $1 for $2, but got $code"
}

expect_saved() {
  save 0 "$1"
  grep -qxF "Saved $1 with line 1: 19.05 -> 10.95 (swapped pair)" out \
    || complain "printed the wrong line for $1"
}

# Checks that a save at $1 is refused, for a reason that matches $2.
expect_refused() {
  save 2 "$1"
  grep -q "can't save the copy.*$2" err || complain "gave the wrong reason for $1"
  [ ! -s out ] || complain "printed something for $1"
}

# Checks that a copy under a new name is right, and has the mode $1.
expect_new_copy() {
  rm -f new
  expect_saved new
  cmp new right
  [ "$(ls -l new | cut -c2-10)" = "$1" ] || complain "expected mode $1: $(ls -l new)"
}

expect_nothing_changed() {
  [ "$(cksum "${inputs[@]}")" = "$before" ] || complain "changed a file"
}

: > column
ln column hard-link
ln -s /dev/stdin to-stdin
ln -s column to-column
mkfifo named-pipe
column_names=(column "$PWD/column" to-column hard-link)
inputs=("${column_names[@]}" ledger headed empty twin)

# A shell passes a short here-string by a pipe, and a long one in a file that has no name.
for size in 1 20000; do
  awk -v size="$size" 'BEGIN { print "19.05"; while (--size) print "1.00" }' > column
  total=$((size + 9)).95
  sed 's/19.05/10.95/' column > right
  sed 's/^/Rent,/' column > ledger
  { echo Amount; cat column; } > headed
  : > empty
  cp column twin
  before=$(cksum "${inputs[@]}")

  # None of these shows where the column came from. So no file is replaced, and a copy is private.
  for way in \
      'cat column | "$@"' \
      'cut -d, -f2 ledger | "$@"' \
      'tail -n +2 headed | "$@" -' \
      'cat column | "$@" /dev/stdin' \
      '"$@" <(tail -n +2 headed)' \
      'cat column > named-pipe & "$@" named-pipe' \
      '"$@" < column' \
      '"$@" - < column' \
      '"$@" /dev/stdin < column' \
      '"$@" /dev/fd/0 <> column' \
      '"$@" to-stdin < column' \
      '{ read -r heading; "$@"; } < headed' \
      '"$@" <<< "$(cat column)"' \
      '"$@" /dev/stdin <<< "$(cat column)"' \
      '"$@" /dev/fd/3 3<<< "$(cat column)"'; do
    for name in "${inputs[@]}"; do expect_refused "$name" 'already there.*new name'; done
    expect_new_copy rw-------
    expect_saved /dev/null

    # A link to nothing is a new name too.
    rm -f linked
    ln -sf linked to-linked
    expect_saved to-linked
    cmp linked right
    expect_nothing_changed
  done

  # With an ordinary file as FILE, it doesn't matter what's on standard input. Any file but FILE may
  # be replaced, and a new copy is private unless FILE's group and others may both read it.
  for way in '"$@" column' '"$@" to-column' '"$@" column < column' 'echo 1 | "$@" to-column'; do
    for name in "${column_names[@]}"; do expect_refused "$name" 'own file'; done
    echo older > old
    expect_saved old
    cmp old right

    chmod 600 column
    expect_new_copy rw-------
    chmod 640 column
    expect_new_copy rw-------
    chmod 644 column
    expect_new_copy rw-r--r--
    expect_nothing_changed
  done
done

# Another program keeps saving FILE by a rename. However FILE was opened, it's never replaced.
trap 'touch stop; wait' EXIT
(while [ ! -e stop ] && [ "$SECONDS" -lt 120 ]; do cp twin theirs; mv theirs column; done) &
for way in '"$@" column' '"$@" to-column' '"$@" /dev/fd/3 3< column'; do
  for _ in {1..10}; do
    for name in column to-column "$PWD/column"; do save 2 "$name"; done
  done
done
