# slipped

Explains why a column of amounts misses its expected total. It lists the single typing slips, and
then the pairs of slips, that would account for the difference, so you know which receipts to check.

Build it with `stet release -o out/slipped`, and put out/ on your PATH.

    $ printf '12.50\n19.05\n-2.13\n54.20\n4.05\n' > receipts.txt
    $ slipped 79.57 receipts.txt
    The total of 5 amounts is 87.67, which is 8.10 more than the expected 79.57.

    2 single slips would explain it:
      line 2: 19.05 -> 10.95 (swapped pair)
      line 5: 4.05 -> -4.05 (reversed sign)

    2 pairs of slips would explain it:
      line 3: -2.13 -> -1.23 (swapped pair) -> -10.23 (swapped pair)
      line 3: -2.13 -> -1.23 (swapped pair) and line 4: 54.20 -> 45.20 (swapped pair)

Each line is one explanation, and reads `what was typed -> what the receipt would say`.

`slipped TOTAL [FILE] [--pairs N]` reads one amount from each line of FILE, or of standard input.
Write amounts as `1204.5`, `1,204.50`, `-8.10` or `(8.10)`, with up to 16 digits. A long column has
many pairs that fit by chance, so `--pairs 10` lists only the first ten.

It exits with 0 if the total is right or it found an explanation, with 1 if it found none, and with
2 if it couldn't read the input.

## The slips

| Slip | What happened | 12.50 might be typed as |
|-|-|-|
| swapped pair | Two neighboring digits changed places, even across the point | 21.50, 15.20 |
| shifted point | The point moved, by any number of places | 1.25, 1,250.00 |
| doubled digit | A key was pressed twice | 122.50, 12.55, or on an adding machine 125.50 |
| reversed sign | A credit was entered as a debit, or the other way round | -12.50 |

## How it works

An amount is sixteen packed decimal digits in a 64-bit word (src/packed.stet), so undoing a slip is
a few masks and shifts (src/slips.stet). When it looks for one slip with a given change, remainders
modulo 9 and 11 say which slips are worth trying (src/sieves.stet). For slips on two lines, it sorts
every possible change, and matches them from both ends (src/pairs.stet).

For 2,000 amounts it printed all 63,193 pairs in 0.03 s. With `--pairs 10`, 100,000 amounts took
0.3 s and 62 MB, and a million took 3.7 s and 600 MB.

## What's proved
- Every suggestion, single or pair, makes the amounts that were read add up to exactly the expected
  total. Reading the amounts from text, and printing a suggestion, are only tested.
- No single slip is put in the report after a pair.
- The remainders that go with a real slip's change always allow that slip.
- Packed digits convert to the number that they spell, and each swap, shift or removal moves just
  the digits that it should.

## What's only tested or checked
- That no single slip is left out, nor any pair, and that each is named correctly. Tests compare the
  whole list with that of a plain model, which mistypes amounts as text (src/model.tests).
- That your amounts are never changed. The program's limits in package.stet allow it to write no
  file, which is enforced as it runs.
- That it doesn't crash. Some indexes, sums and digits are checked as it runs, so a bug there would
  stop it with an error. test/large.sh runs it on a million amounts.
