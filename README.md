# slipped

`slipped` is a command that explains why a column of amounts misses its expected total. It lists the
single typing slips, and then the pairs of slips, that would account for the difference. So a
bookkeeper whose column is off by 8.10 can check a few receipts, and not all of them. It never
changes the original amounts.

## Getting started

Build it in this folder, and put it on your PATH.

    $ stet release -o out/slipped
    $ export PATH="$PWD/out:$PATH"

Then give it the total that you expected, and a file that has one amount on each line.

    $ printf '12.50\n19.05\n-2.13\n54.20\n4.05\n' > receipts.txt
    $ slipped 79.57 receipts.txt
    The total of 5 amounts is 87.67, which is 8.10 more than the expected 79.57.

    2 single slips would explain it:
      line 2: 19.05 -> 10.95 (swapped pair)
      line 5: 4.05 -> -4.05 (reversed sign)

    2 pairs of slips would explain it:
      line 3: -2.13 -> -1.23 (swapped pair) -> -10.23 (swapped pair)
      line 3: -2.13 -> -1.23 (swapped pair) and line 4: 54.20 -> 45.20 (swapped pair)

Each indented line is one explanation, and reads `what was typed -> what the receipt would say`. The
two slips of a pair may be in one amount, or on two lines. An amount that a single slip puts right
isn't listed again with two.

## The slips

It always looks for these four kinds of slip.

| Slip | What happened | 12.50 might be typed as |
|-|-|-|
| swapped pair | Two neighboring digits changed places, even across the point | 21.50, 15.20 |
| shifted point | The point moved, by any number of places | 1.25, 1,250.00 |
| doubled digit | A key was pressed twice | 122.50, 12.55, or on an adding machine 125.50 |
| reversed sign | A credit was entered as a debit, or the other way round | -12.50 |

## Running it

    slipped TOTAL [FILE] [--pairs N] [--wide] [--fix LINE --save OUT]

It reads the column from FILE, or from standard input if FILE is left out or is `-`. You can write
an amount as `1204.5`, `1,204.50`, `-8.10` or `(8.10)`. Blank lines are skipped, but count in the
line numbers. Any other line that isn't one amount stops the run, including a heading, a currency
sign or a decimal comma such as 12,50.

A long column has many pairs that fit by chance, so `--pairs 10` lists only the first ten. The other
options have their own sections below.

| Exit code | Meaning |
|-|-|
| 0 | The total is right, or something explains the difference |
| 1 | No slip or pair of slips explains the difference |
| 2 | The command line or the input can't be read |
| 101 | The report was cut off. If that's because a pipe was closed, the code is 141 |

## A wider search

`--wide` looks for three more kinds of slip. An amount's digits are those that the report prints.

| Slip | What happened | 12.34 might be typed as |
|-|-|-|
| wrong digit | Just one digit differs, and there are equally many | 12.84 |
| dropped digit | A digit wasn't typed, and those on its left closed up. After the point, those on its right may have instead | 2.34, 1.34, 1.24, 1.23, or 12.40, 12.30 |
| repeat | An amount other than zero has the value of an earlier line, and shouldn't be there | 12.34 on two lines |

In this column, 5.00 may have been entered twice.

    $ printf '37.12\n5\n5.00\n' | slipped 42.12 --wide
    The total of 3 amounts is 47.12, which is 5.00 more than the expected 42.12.

    3 single slips would explain it:
      line 3: 5.00 -> 0.00 (wrong digit or repeat of line 2)
      line 1: 37.12 -> 32.12 (wrong digit)
      line 2: 5.00 -> 0.00 (wrong digit)

    Look also for a missing amount of -5.00.

    No pair of slips would explain it.

- A wrong or dropped digit keeps the sign, though a typed zero may have had either. These two fit
  many lines by chance, so what only they explain comes after the other single slips, and they're
  never part of a pair.
- A repeat can pair with another, or with one of the first four kinds on another line. It names the
  first earlier line of its value that the suggestion leaves alone, and isn't listed without one.
- The missing amount is the expected total minus the column's, in case a receipt was left out. It
  isn't counted as an explanation, and doesn't affect the exit code.

## Saving a corrected copy

Once a receipt confirms a single slip, `--fix LINE --save OUT` saves a copy of the column with that
slip put right, and prints one line in place of the report.

    $ slipped 79.57 receipts.txt --fix 2 --save fixed.txt
    Saved fixed.txt with line 2: 19.05 -> 10.95 (swapped pair)

- LINE must have a single slip that the report would list, so add `--wide` if that's what found it.
  Pairs are never applied, and `--pairs` makes no difference.
- The amount becomes its correction as the report prints it, which is 0.00 for a repeat. All else is
  copied byte for byte, including spaces, blank lines, line endings and any byte-order mark.
- OUT is never left half written, and can't be the column's own file, by any name, even if another
  program saves that file during the run. The copy is first written to a hidden file beside OUT,
  which a crash may leave behind.
- A file that's already at OUT is replaced only when FILE is given and is an ordinary file. Standard
  input, even `< receipts.txt`, or a pipe as FILE can't show where the column came from, so then OUT
  has to be a new name, or /dev/null.
- A new OUT has mode 600, even while it's being written, unless FILE is an ordinary file that both
  its group and others may read. Then it has 666 less the umask. An OUT that's replaced keeps its
  mode.

| Exit code | Meaning | OUT is |
|-|-|-|
| 0 | The copy was saved | the copy |
| 1 | No single slip fits that line, or the total is already right | as it was |
| 2 | One option lacks the other, the input can't be read, or the copy can't be saved | as it was |
| 101 | The disk failed when OUT may have been replaced, or the line couldn't be printed | as it was, or the copy |

## Limits

- **A column has two decimal places,** or as many as its longest amount or its total has, and it's
  searched and printed to that many. So 1.234 typed for 12.34 is found.
- **Corrections keep to those places.** To search one more, add a zero to the total. A total of
  `0.500` finds that 1.25 and 3.75 were typed for 0.125 and 0.375, and `0.50` doesn't.
- **An amount or the expected total can have 16 digits,** including the column's decimal places, but
  not any zeros in front. The column's own total may be larger.
- **Nothing is rounded.** So a long decimal from a spreadsheet, such as 1.10000000000001, stops the
  run if it would take another amount past 16 digits. The message names both.
- **Both corrections of a pair have to fit in 16 digits,** even in one amount. A single slip's
  correction is listed however long it is, but `--fix` refuses one of over 16 digits, since the copy
  couldn't be read back.
- **If the total is right, nothing is suggested,** though two slips might have canceled out.
- **A million amounts take a few seconds, and up to about 700 MB.** With `--pairs 10`, they took 4
  s, or up to 6 s with `--wide`, and 100,000 amounts took 0.3 s and 62 MB. Saving a copy of a
  million took under a second, and about 80 MB. Without `--pairs`, a report can be very long: one
  column of 2,000 amounts had 63,193 pairs.

## What's proved

Everything in this section holds for every input, with or without `--wide`. The proofs take three
definitions as right, along with Stet's own library: what a slip is (src/typing.stet), what a repeat
is (src/repeats.stet) and what a written amount means (src/notation.stet).

**Reading the column**
- Each line that isn't blank becomes one amount, with its line number and exactly the value that was
  written. The expected total is read exactly too.
- An amount is refused only if it isn't well formed, or has too many digits at the column's decimal
  places. The right line is blamed, along with any other whose decimal places are the cause.

**The report**
- Every suggestion is a real slip, or two of them, and makes the total exactly right. It carries
  just the kinds that it could be, and is printed with the right line number and amounts.
- A report that finishes leaves out no single slip that fits, and no pair is printed before them.
- Without `--pairs`, it leaves out no pair that fits, within the limits above, and adding `--wide`
  loses no correction. The exception is two slips in an amount that one would put right.
- A repeat names the first earlier line of its value that the suggestion leaves alone, so a copy of
  that receipt always remains.
- Once the column has been read, an exit code of 0 or 1 means that the report was finished. Of those
  two, it's 1 just if the total is wrong and no slip or pair fits.

**A corrected copy**
- Once the column has been read, `--fix` finds any single slip that fits LINE, and only gives up on
  a correction of over 16 digits.
- The text that it makes differs from the column's in just that amount, adds up to exactly the
  expected total, and can be read back by `--fix`.
- No file but OUT is saved, and none at all without `--fix` and `--save`. The step that saves gives
  the exit code 0 only after a save, 1 only if it hasn't tried, and never 2 after one that
  succeeded.
- An OUT that's found to be the very file that was read is never replaced. Nor is any other, unless
  FILE was opened as an ordinary file, or OUT was found to be a device such as /dev/null.
- The copy is saved as private, unless both FILE's group and others may read it, or something was
  found at OUT.

It's also proved never to panic, though it can still run out of memory.

## What's only tested

Everything else is only tested. The tests compare whole reports with those of a plain model, which
mistypes amounts as text (src/model.tests), and that checks the three definitions from another side.
These are the main things that rest on tests alone.

**Reading the column**
- The command line is read correctly, and a report's input is split into the right lines.
- An error has the right words and line numbers, and the right exit code.

**The report**
- The summary, the counts in the headings and the line about a missing amount are right.
- The kinds of slip have the right names, and the commas in an amount are in the right places.
- Each section is printed in order, no pair is listed twice, and nothing else is printed.
- `--pairs N` lists the first N pairs, and two slips in one amount show the smallest first step.
- The report reaches standard output, and in good time. test/large.sh tries a million amounts.

**A corrected copy**
- A slip that's found is then saved, the text reaches the disk as it was made, and the command
  prints the `Saved` line and exits with the saving step's code.
- FILE is recognized as OUT after another program has saved it, and a name such as /dev/stdin is
  recognized as standard input.
- OUT ends up with the mode that's described above, even if another program removes it meanwhile.
- OUT is whole after a kill, a power cut or a failing disk, and is as it was if a failed save exits
  with 2. Those faults are simulated.

## Finding your way in the code

An amount is sixteen packed decimal digits in a 64-bit word (src/packed.stet), so undoing a slip is
a few masks and shifts (src/slips.stet). When it looks for one slip with a given change, remainders
modulo 9 and 11 say which slips are worth trying (src/sieves.stet). For slips on two lines, it sorts
every possible change, and matches them from both ends (src/pairs.stet). A single slip's correction
that's too long to pack is tested as a plain number, as are wrong and dropped digits
(src/misses.stet). A repeat needs only the first two lines with its value (src/repeats.stet).

src/search.stet finds the single slips, and the pairs in one amount. src/report.stet decides
what's printed, and src/wording.stet makes each line. src/mending.stet makes a corrected copy's
text, and `choose_plan` in src/saving.stet decides whether OUT is refused, created or replaced.

Claims stand beside the code that they're about, and their lemmas are in src/proofs/. For a report,
they reach from `Builder.add_line` in src/columns.stet to `print` in src/report.stet. For a copy,
they reach from the bytes that `read_original` in src/saving.stet returns to those that
`write_whole` is given.

A module's tests are beside it. Those in src/command/ run the whole command on a simulated machine,
and the scripts in test/ run the built program. To check a change, run `stet prove --thorough` and
then `stet test --thorough --scripts`.
