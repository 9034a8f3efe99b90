# Notes

## Open questions about the spec
- **What exactly is each slip?** The spec only names them, so README.md defines them. Where a name
  has two readings, both count, since a spare suggestion costs less than a missed one. But a
  "swapped pair" is only two digits that are next to each other.
- **Can both slips of a pair be in one amount?** They can, here.

## Rules that must always hold
1. Every suggested correction makes the column total exactly right.
2. No single slip of a supported kind that fits is left out.
3. Single slips always rank above pairs.
4. My original amounts are never changed.
5. An amount is read exactly as I wrote it, or I'm told which line is wrong. Nothing is rounded
   or skipped.
