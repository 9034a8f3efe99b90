#!/bin/bash
# Tests what $PROGRAM may replace, for each way that a shell can hand it a column.
set -eu

complain() {
  echo "$size lines, by $way: $1: $(cat err)"
  exit 1
}

# Fixes the column that $way hands over, saving it at $2, and checks that the exit code is $1.
save() {
  code=0
  bash -c "$way" bash "$PROGRAM" "$total" --fix 1 --save "$2" > out 2> err || code=$?
  [ "$code" = "$1" ] || complain "expected exit code $1 for $2, but got $code"
}

ln -s /dev/stdin to-stdin
ln -s column to-column
mkfifo named-pipe

# A shell passes a short here-string by a pipe, and a long one in a file that has no name.
for size in 1 20000; do
  awk -v size="$size" 'BEGIN { print "19.05"; while (--size) print "1.00" }' > column
  total=$((size + 9)).95
  sed 's/19.05/10.95/' column > right
  sed 's/^/Rent,/' column > ledger
  { echo Amount; cat column; } > headed
  : > empty
  cp column twin
  before=$(cksum column ledger headed empty twin)

  # None of these shows where the column came from.
  for way in \
      'cat column | "$@"' \
      'cut -d, -f2 ledger | "$@"' \
      'tail -n +2 headed | "$@" -' \
      'cat column | "$@" /dev/stdin' \
      '"$@" <(tail -n +2 headed)' \
      'cat column > named-pipe & "$@" named-pipe' \
      '"$@" < column' \
      '"$@" - < column' \
      '"$@" /dev/stdin < column' \
      '"$@" /dev/fd/0 <> column' \
      '"$@" to-stdin < column' \
      '{ read -r heading; "$@"; } < headed' \
      '"$@" <<< "$(cat column)"' \
      '"$@" /dev/stdin <<< "$(cat column)"' \
      '"$@" /dev/fd/3 3<<< "$(cat column)"'; do
    for name in column to-column ledger headed empty twin; do
      save 2 "$name"
      grep -q 'already there.*new name' err || complain "gave the wrong reason for $name"
      [ ! -s out ] || complain "printed something for $name"
    done

    # A link to nothing is a new name too.
    rm -f new linked
    ln -sf linked to-linked
    for name in new to-linked /dev/null; do save 0 "$name"; done
    cmp new right
    cmp linked right
    [ "$(cksum column ledger headed empty twin)" = "$before" ] || complain "changed a file"
  done

  # With an ordinary file as FILE, it doesn't matter what's on standard input.
  for way in '"$@" column' '"$@" to-column' '"$@" column < column' 'echo 1 | "$@" to-column'; do
    echo older > old
    save 0 old
    cmp old right
  done
done

# Another program keeps saving FILE by a rename. However FILE was opened, it's never replaced.
trap 'touch stop; wait' EXIT
(while [ ! -e stop ] && [ "$SECONDS" -lt 120 ]; do cp twin theirs; mv theirs column; done) &
for way in '"$@" column' '"$@" to-column' '"$@" /dev/fd/3 3< column'; do
  for _ in {1..10}; do
    for name in column to-column "$PWD/column"; do save 2 "$name"; done
  done
done
