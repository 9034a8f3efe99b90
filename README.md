# slipped

Explains why a column of amounts misses its expected total. It lists the single typing slips, and
then the pairs of slips, that would account for the difference, so you know which receipts to check.

Build it with `stet release -o out/slipped`, and put out/ on your PATH.

    $ printf '12.50\n19.05\n-2.13\n54.20\n4.05\n' > receipts.txt
    $ slipped 79.57 receipts.txt
    The total of 5 amounts is 87.67, which is 8.10 more than the expected 79.57.

    2 single slips would explain it:
      line 2: 19.05 -> 10.95 (swapped pair)
      line 5: 4.05 -> -4.05 (reversed sign)

    2 pairs of slips would explain it:
      line 3: -2.13 -> -1.23 (swapped pair) -> -10.23 (swapped pair)
      line 3: -2.13 -> -1.23 (swapped pair) and line 4: 54.20 -> 45.20 (swapped pair)

Each line is one explanation, and reads `what was typed -> what the receipt would say`.

`slipped TOTAL [FILE] [--pairs N] [--wide]` reads one amount from each line of FILE, or of standard
input. Write amounts as `1204.5`, `1,204.50`, `-8.10` or `(8.10)`, with up to 16 digits. A long
column has many pairs that fit by chance, so `--pairs 10` lists only the first ten. `--wide` tries
three more kinds of slip.

Pairs keep to the column's decimal places, and writing the total as `0.500` searches three. That
finds 1.25 and 3.75 typed for 0.125 and 0.375, which a total of `0.50` doesn't. Nothing is rounded,
so a long decimal such as 1.10000000000001 stops a run if it would take another amount past 16
digits.

It exits with 0 if the total is right or it found an explanation, with 1 if it found none, and with
2 if it couldn't read the input. If the report is cut off, it exits with 101, or with 141 for a
closed pipe.

## The slips

| Slip | What happened | 12.50 might be typed as |
|-|-|-|
| swapped pair | Two neighboring digits changed places, even across the point | 21.50, 15.20 |
| shifted point | The point moved, by any number of places | 1.25, 1,250.00 |
| doubled digit | A key was pressed twice | 122.50, 12.55, or on an adding machine 125.50 |
| reversed sign | A credit was entered as a debit, or the other way round | -12.50 |

## A wider search

`--wide` also looks for these. An amount's digits are those that the report prints.

| Slip | What happened | 12.34 might be typed as |
|-|-|-|
| wrong digit | Just one digit differs, and there are equally many | 12.84 |
| dropped digit | A digit wasn't typed, and those on its left closed up. After the point, those on its right may have instead | 2.34, 1.34, 1.24, 1.23, or 12.40, 12.30 |
| repeat | An amount other than zero has the value of an earlier line, and shouldn't be there | 12.34 on two lines |

    $ printf '37.12\n5\n5.00\n' | slipped 42.12 --wide
    The total of 3 amounts is 47.12, which is 5.00 more than the expected 42.12.

    3 single slips would explain it:
      line 3: 5.00 -> 0.00 (wrong digit or repeat of line 2)
      line 1: 37.12 -> 32.12 (wrong digit)
      line 2: 5.00 -> 0.00 (wrong digit)

    Look also for a missing amount of -5.00.

    No pair of slips would explain it.

- A wrong or dropped digit keeps the sign, though a typed zero may have had either. These two fit
  many lines by chance, so what only they explain comes after the other single slips, and they're
  never part of a pair.
- A repeat can pair with another, or with one of the first four kinds on another line. It names the
  first earlier line of its value that the suggestion leaves alone, and isn't listed without one.
- An amount that any single slip puts right isn't listed again with two.
- The missing amount is the expected total minus the column's, in case a receipt was left out. It
  isn't counted as an explanation, and doesn't affect the exit code.

## Saving a corrected copy

Once a receipt confirms a single slip, `--fix LINE --save OUT` saves a copy of the column with that
slip put right, and prints one line in place of the report.

    $ slipped 79.57 receipts.txt --fix 2 --save fixed.txt
    Saved fixed.txt with line 2: 19.05 -> 10.95 (swapped pair)

- LINE must have a single slip that the report would list, so add `--wide` if that's what found it.
  Pairs are never applied, and `--pairs` makes no difference.
- The amount becomes its correction as the report prints it, which is 0.00 for a repeat. All else is
  copied byte for byte, including spaces, blank lines and line endings.
- A correction of over 16 digits, counting the column's decimal places, is refused, since the copy
  couldn't be read back. The report still lists it.
- OUT is never left half written, and can't be the column's own file, by any name, even if another
  program saves that file during the run.
- A file that's already at OUT is replaced only when FILE is given and is an ordinary file. Standard
  input, even `< receipts.txt`, or a pipe as FILE can't show where the column came from, so then OUT
  has to be a new name, or /dev/null.
- A new OUT has mode 600, even while it's being written, unless FILE is an ordinary file that both
  its group and others may read. Then it has 666 less the umask. An OUT that's replaced keeps its
  mode.

| Exit code | Meaning | OUT is |
|-|-|-|
| 0 | The copy was saved | the copy |
| 1 | No single slip fits that line, or the total is already right | as it was |
| 2 | One option lacks the other, the input can't be read, or the copy can't be saved | as it was |
| 101 | The disk failed when OUT may have been replaced, or the line couldn't be printed | as it was, or the copy |

## How it works

An amount is sixteen packed decimal digits in a 64-bit word (src/packed.stet), so undoing a slip is
a few masks and shifts (src/slips.stet). When it looks for one slip with a given change, remainders
modulo 9 and 11 say which slips are worth trying (src/sieves.stet). For slips on two lines, it sorts
every possible change, and matches them from both ends (src/pairs.stet). A single slip's correction
that's too long to pack is tested as a plain number, as are wrong and dropped digits
(src/misses.stet). A repeat needs only the first two lines with its value (src/repeats.stet).

For 2,000 amounts it printed all 63,193 pairs in 0.03 s. With `--pairs 10`, 100,000 amounts took
0.3 s and 62 MB, and a million took 3.7 s and 600 MB. With `--wide` too, a million took 4.4 s and
620 MB, or 2.5 s and 670 MB if they were all equal, or 6 s if they all had 16 digits. Saving a
copy of a million took 0.3 s and 70 MB, or 0.6 s and 80 MB with `--wide`.

## What's proved
These hold for every input, with or without `--wide`. src/typing.stet says what a slip is, the top of
src/repeats.stet what a repeat is, and src/notation.stet what a written amount means. The proofs
take those definitions as right, along with Stet's own library.

- **Amounts are read exactly.** Each line that isn't blank becomes one amount, with its line number
  and the value that was written, even after padding to more decimal places. So does the total. An
  amount is refused only if it isn't well formed, or has too many digits at the column's places.
  The right line is blamed, along with any other whose decimal places are the cause. Putting those
  line numbers into the message is only tested.
- **Every suggestion makes the total exactly right,** whether it's a single slip or a pair.
- **Every suggestion is a real slip,** or two of them, and carries just the kinds that it could be.
- **No single slip that fits is left out** of a report that finishes, despite the pruning by
  remainders, and however many digits its correction has.
- **Nor is a pair,** on two lines or in one amount, if the total is wrong and `--pairs` isn't given.
  That covers the pairs whose corrections fit in 16 digits, at the column's decimal places. An
  amount that one slip puts right is listed as a single slip instead.
- **A repeat names the first earlier line of its value that the suggestion leaves alone,** so a
  copy of that receipt always remains.
- **`--wide` loses no correction,** if `--pairs` isn't given.
- **Single slips come first.** No pair is printed until they all have been.
- **A suggestion's line of text** has its line number, the amount that was read and the corrected
  amount, each with the right digits, sign and point.
- **A report's exit code can be trusted, once the column has been read.** With 0 or 1, the report
  was finished. Of those two, it's 1 just if the total is wrong and no slip or pair fits.
- **A saved copy adds up to exactly the expected total.** It differs from the text that was read in
  just the amount on LINE, which becomes a single slip's correction.
- **A saved copy can be read back.** Its lines and the total are amounts that fit in 16 digits, and
  `--fix` reads any such column. A report uses the same reader, but how it splits its input into
  lines is only tested.
- **`--fix` finds any single slip that fits LINE,** once the column has been read, and only gives up
  on one whose correction has over 16 digits. That it then goes on to save the copy is only tested.
- **No file but OUT is saved,** and none at all without `--fix` and `--save`. The copy is first
  written to a hidden file beside OUT, which a crash may leave behind.
- **An OUT that's found to be the very file that was read is never replaced.** Recognizing FILE
  after another program has saved it is only tested.
- **No file is replaced unless FILE is given, and was opened as an ordinary file.** Telling when
  FILE is standard input by another name, such as /dev/stdin, is only tested.
- **A copy is saved as private,** unless both FILE's group and others may read it, or something was
  found at OUT. The modes that result, even if that OUT is then removed, are only tested.
- **The step that saves a copy gives a true exit code.** It gives 0 only once the copy is saved, 1
  only if it hasn't tried to save, and never 2 after a save that succeeded. That the command exits
  with that code is only tested.
- **It never panics,** though it can still run out of memory.

The proofs start at `Builder.add_line` in src/columns.stet, which is given each line of the input.
They stop at `print` in src/report.stet, which passes each line of the report on to standard output.
For a copy, they start at the bytes that `read_original` in src/saving.stet returns, and stop at
those that its `write_whole` is given.

## What's only tested
Tests compare whole reports with those of a plain model, which mistypes amounts as text
(src/model.tests), for any digits and 2 to 16 decimal places. That checks the definitions above
from another side. Besides the gaps named above, only tests cover:

- Reading the command line, splitting a report's input into lines, and the output reaching the
  terminal.
- The summary, the counts in the headings, the line about a missing amount, the wording of errors,
  and the exit code after an error, such as 2 for input that can't be read.
- The words that name the kinds of slip, and where the commas go in a printed amount.
- That nothing else is printed, that no pair is listed twice, and the order within each section.
- Which pairs `--pairs N` lists, and which first step is shown for two slips in one amount.
- The `Saved` line.
- That OUT is whole after a kill, a power cut or a failing disk, and is as it was if a failed save
  exits with 2. Those faults are simulated.
- That it finishes in good time. test/large.sh runs it on a million amounts.
