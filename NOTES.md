# Notes

## Open questions about the spec
- **What exactly is each slip?** The spec only names them, so README.md defines them. Where a name
  has two readings, both count, since a spare suggestion costs less than a missed one. But a
  "swapped pair" is only two digits that are next to each other.
- **Can both slips of a pair be in one amount?** They can, here.
- **How far should the search for pairs go?** The spec only promises every single slip. Pairs keep
  to the column's decimal places and to 16 digits, since there could otherwise be no end to them. So
  1.25 and 3.75, typed for 0.125 and 0.375, get "No pair of slips would explain it" if the total is
  given as 0.50, and are found if it's given as 0.500. It could try a place or two more, at the cost
  of suggesting fractions of a cent.
- **Is 16 digits enough for what's typed?** One amount with a spreadsheet's stray digits, such as
  1.10000000000001, stops any column that has an amount or a total of 100 or more. The alternatives
  are to round it, which rule 5 forbids, or to hold more digits.

## Rules that must always hold
1. Every suggested correction makes the column total exactly right.
2. No single slip of a supported kind that fits is left out.
3. Single slips always rank above pairs.
4. My original amounts are never changed.
5. An amount is read exactly as I wrote it, or I'm told which line is wrong. Nothing is rounded
   or skipped.

## Other rules
- Blank lines are skipped, but counted in line numbers. Any other line that isn't one amount stops
  the run, including a heading, a currency sign or a decimal comma such as 12,50.
- A column has two decimal places, or as many as its longest amount or its total has. So 1.234 typed
  for 12.34 is found, and the whole column is then searched and printed to three places.
- The 16 digits include those decimal places. The column's own total may be larger, and so may a
  single slip's correction. Both corrections of a pair have to fit in them, even in one amount.
- If one amount's decimal places would take another past 16 digits, the run stops, and names both.
- A swap may involve a zero in front of an amount, so 5.25 may be a slip for 50.25 (typed as 05.25),
  and 10.25 for 1.25 (read as 01.25).
- A correction that several kinds of slip would explain is listed once, with all of their names.
- An amount that one slip would put right isn't listed again with two. Where there are several ways
  to make two slips in an amount, only the one with the smallest first step is shown.
- Single slips are in line order. Pairs in one amount come next, and then pairs on two lines, in
  order of their first line. The order within each group says nothing about which is likelier.
- If the total is right, nothing is suggested, though two slips might cancel out.
