# Notes

## Rules that must always hold
1. Every suggested correction makes the column total exactly right.
2. No single slip of a supported kind that fits is left out. There are four kinds, or seven with
   `--wide`.
3. Single slips always rank above pairs.
4. My original amounts are never changed. Saving never replaces FILE, and replaces nothing unless
   FILE is an ordinary file.
5. An amount is read exactly as I wrote it, or I'm told which line is wrong. Nothing is rounded
   or skipped.
6. A line is called a repeat only of an earlier line with the same value, which that suggestion
   leaves untouched. I'm never told to strike out every copy of a receipt.
7. Unless `--pairs` cuts the list, `--wide` never loses a correction that I'd get without it.
8. Every saved copy can be read back, adds up to exactly the expected total, and differs from the
   column in just the one amount that was put right.
9. OUT is never left half written. With an exit code of 1 or 2, it's as it was before.
10. A new copy of a private column is private, even while it's being written.

## Other rules
- A swap may involve a zero in front of an amount, so 5.25 may be a slip for 50.25 (typed as 05.25),
  and 10.25 for 1.25 (read as 01.25).
- A dropped first digit may leave zeros in front, so 5.25 may be a slip for 1,005.25 (typed as
  005.25). A wrong digit can't, since both amounts have to print with equally many digits.
- A credit is never a wrong digit for zero. So `--wide` lists 5.00 -> 0.00 and 0.00 -> -5.00 as
  wrong digits, but not -5.00 -> 0.00. A credit can still be a repeat.
- A correction that several kinds of slip would explain is listed once, with all of their names.
- Of several ways to make two slips in one amount, only the one with the smallest first step is
  shown.
- Single slips are in line order, and so are those that `--wide` puts after the rest. Pairs in one
  amount come next, and then pairs on two lines, in order of their first line, its corrected amount
  (zero for a repeat) and their second line. The order within a group says nothing about which is
  likelier.
- `--fix 0` or a negative LINE is a line that isn't there, and exits with 1.
- If OUT is a symbolic link, the copy goes where it leads, so a link to nothing counts as a new
  name. OUT can't be `-`, a pipe, or a device other than /dev/null.
- A FILE that's a link to standard input's file, as /dev/stdin is, counts as standard input. So does
  a link to a file with no name, as after `/dev/fd/3 3<<< …`.
- If FILE is moved or removed during the run, a new OUT with the same last name is refused as the
  column's own file, whatever its folder or its case.
