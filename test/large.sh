#!/bin/sh
# Runs $PROGRAM on long columns, and checks the arithmetic of every suggestion that it prints.
set -eu

# Writes a column of $1 amounts, whose last is 19.05 in place of 10.95, and prints the right total.
make_column() {
  awk -v size="$1" 'BEGIN {
    for (row = 1; row < size; row++) {
      cents = (row * 7919) % 300007 - 30000
      total += cents
      printf "%.2f\n", cents / 100 > "column"
    }
    print "19.05" > "column"
    printf "%.2f\n", (total + 1095) / 100
  }'
}

# Each suggestion has to start from the amounts in the column, and take 8.10 from their total.
# A repeat has to be of an earlier, equal line, which the suggestion leaves alone.
check_suggestions() {
  awk '
    function cents(text) { gsub(/[,.]/, "", text); return text + 0 }
    NR == FNR { column[FNR] = cents($1); next }
    /^  line/ {
      change = 0
      for (i = 1; i <= NF; i++) {
        if ($i == "line" && $(i - 1) == "of") {
          original = $(i + 1) + 0
          if (original >= row || column[original] != column[row] || index($0, "line " original ":")) {
            print "wrong original: " $0; exit 1
          }
        } else if ($i == "line") {
          row = $(i + 1) + 0
          amount = cents($(i + 2))
          if (amount != column[row]) { print "wrong amount: " $0; exit 1 }
        } else if ($i == "->") {
          change += cents($(i + 1)) - amount
          amount = cents($(i + 1))
        }
      }
      if (change != -810) { print "wrong total: " $0; exit 1 }
    }
  ' column out
}

# The headings count just what's listed, and what's said not to be.
check_counts() {
  awk '
    { gsub(/[,(]/, "") }
    /would explain it:/ { left += $1 }
    /^  line/ { left -= 1 }
    /not listed/ { left -= $1 }
    /^$/ && left != 0 { exit 1 }
    END { exit left != 0 }
  ' out || { echo "a heading has the wrong count"; exit 1; }
}

total=$(make_column 2000)
"$PROGRAM" "$total" column > out
grep -qxF '  line 2000: 19.05 -> 10.95 (swapped pair)' out
check_suggestions
check_counts

total=$(make_column 1000000)
"$PROGRAM" "$total" column --pairs 1000 > out
grep -qxF '  line 1000000: 19.05 -> 10.95 (swapped pair)' out
grep -q 'not listed' out
check_suggestions
check_counts

"$PROGRAM" "$total" column --wide --pairs 10 > out
grep -qxF '  line 1000000: 19.05 -> 10.95 (swapped pair)' out
grep -qF '(dropped digit)' out
check_suggestions
check_counts

"$PROGRAM" "$total" column --wide --fix 1000000 --save fixed > out
sed '$s/19.05/10.95/' column | cmp - fixed
"$PROGRAM" "$total" fixed | grep -qF 'as expected'

# Any of a million equal amounts may have a swap, and any other that still has an original may be a
# repeat. That's 999,998 pairs for each line.
awk 'BEGIN { for (row = 0; row < 1000000; row++) print "54.20" }' > column
"$PROGRAM" 54,199,936.80 column --wide --pairs 10 > out
grep -qxF '999,998,000,000 pairs of slips would explain it:' out
check_counts
