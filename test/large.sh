#!/bin/sh
# Runs $PROGRAM on long columns, and checks the arithmetic of every suggestion that it prints.
set -eu

# Writes a column of $1 amounts, whose last is 19.05 in place of 10.95, and prints the right total.
make_column() {
  awk -v size="$1" 'BEGIN {
    for (row = 1; row < size; row++) {
      cents = (row * 7919) % 300007 - 30000
      total += cents
      printf "%.2f\n", cents / 100 > "column"
    }
    print "19.05" > "column"
    printf "%.2f\n", (total + 1095) / 100
  }'
}

# Each suggestion has to start from the amounts in the column, and take 8.10 from their total.
check_suggestions() {
  awk '
    function cents(text) { gsub(/[,.]/, "", text); return text + 0 }
    NR == FNR { column[FNR] = cents($1); next }
    /^  line/ {
      change = 0
      for (i = 1; i <= NF; i++) {
        if ($i == "line") {
          amount = cents($(i + 2))
          if (amount != column[$(i + 1) + 0]) { print "wrong amount: " $0; exit 1 }
        } else if ($i == "->") {
          change += cents($(i + 1)) - amount
          amount = cents($(i + 1))
        }
      }
      if (change != -810) { print "wrong total: " $0; exit 1 }
    }
  ' column out
}

total=$(make_column 2000)
"$PROGRAM" "$total" column > out
grep -qxF '  line 2000: 19.05 -> 10.95 (swapped pair)' out
check_suggestions

# The headings count just what's listed.
counted=$(awk '/would explain it:/ { gsub(/,/, ""); count += $1 } END { print count }' out)
[ "$counted" = "$(grep -c '^  line' out)" ]

total=$(make_column 1000000)
"$PROGRAM" "$total" column --pairs 1000 > out
grep -qxF '  line 1000000: 19.05 -> 10.95 (swapped pair)' out
grep -q 'not listed' out
check_suggestions
