# Reviews

## 2027-01-07, at 3a2841f

### Bugs
**1. After `< FILE`, `--save` replaces the original if the shell has skipped its heading.** A heading
stops the run, so a script has to step over it:

    $ printf 'Amount\n12.50\n19.05\n-2.13\n54.20\n4.05\n' > receipts.txt
    $ { read -r heading; slipped 79.57 --fix 2 --save receipts.txt; } < receipts.txt

- **Right answer:** exit 2, with receipts.txt as it was. SPEC.md says that the original amounts are
  never changed, NOTES.md that the column's own file is refused "after `< FILE` too", and README.md
  says "Give FILE or `< FILE` to be sure". There's no pipe here.
- **What it did:** printed `Saved receipts.txt with line 2: 19.05 -> 10.95 (swapped pair)`, and
  exited with 0. In receipts.txt, 19.05 had become 10.95, and the heading was gone. The same happens
  with `head -n 1 > /dev/null` in place of `read`.

### For the owner to decide
README.md or NOTES.md names each of these gaps. I tried them, and they could hurt a user.

1. **A pipe that alters the column lets `--save` destroy its source.** With `Rent,12.50` and
   `Fuel,19.05` in ledger.csv, `cut -d, -f2 ledger.csv | slipped 23.45 --fix 2 --save ledger.csv`
   exits with 0, and leaves only `12.50` and `10.95` there. The descriptions are lost. So is a heading
   after `tail -n +2`, whether that's piped in or given as FILE by `<(…)`. Should piped input be
   allowed to replace a file?
2. **A pipe can also have a harmless OUT refused.** After `cp receipts.txt fixed.txt`,
   `cat receipts.txt | slipped 79.57 --fix 2 --save fixed.txt` exits with 2 on README.md's column,
   though the ticket says that an OUT that's already there is replaced.
3. **A saved copy may be one that `slipped` can't read.** With 5.25, five lines of -99 and
   0.10000000000000, `slipped 30.10 --fix 1 --save fixed.txt` saves 525.00000000000000, with no
   warning. `slipped 30.10 fixed.txt` then refuses line 1 for having over 16 digits.
4. **One long decimal from a spreadsheet stops an ordinary column.** 240.00, 12.50 and
   1.10000000000001 are refused with a total of 253.60. The message does name line 3.
5. **A pair that needs more decimal places is missed without warning.** For 1.25 and 3.75, typed for
   0.125 and 0.375, a total of 0.50 gives "No pair of slips would explain it."

### What I tried, and found right
- 3,979 random columns through the built program, against a separate model written from README.md.
  They had 2 to 14 decimal places, up to 16 digits, credits, repeats, blank lines, CR LF and a
  byte-order mark, with and without `--wide` and `--pairs`. Every report and exit code matched, as did
  a `--fix` on each from a file, a redirection or a pipe. 1,317 of those saved a copy.
- OUT as the original by other paths and descriptors, a link that dangles or loops, a named pipe, a
  device, a missing folder, and odd or very long names.
- 80 saves of a million amounts, each sent a signal at a random moment, eight saves at once, and a
  limit on file size. OUT was always as it was, or the whole copy.
- Empty, closed and UTF-16 input, a byte-order mark split across reads, negative totals, odd values
  of LINE, closed output, and the program piped into itself.
- Seven columns of a million amounts, including all equal, all zero and each entered twice. With
  `--pairs 10`, the slowest took 5.2 s.

I didn't try a real disk failure, or a user who may not write OUT.

## 2027-01-07, a second review, at 05c3564

The bug above is still there, and is worse than this one.

### Bugs
**1. `--save` replaces FILE itself if another program saves FILE during the run.** Here `mv` stands
for an editor or a sync tool that saves a version with one more receipt:

    $ { echo 19.05; yes 1.00 | head -n 999999; } > big.txt
    $ { cat big.txt; echo 77.77; } > new.txt
    $ slipped 1000009.95 big.txt --fix 1 --save big.txt & sleep 0.03; mv new.txt big.txt; wait $!

- **Right answer:** exit 2, as it does without the `mv`, with big.txt as the other program left it.
  README.md says that "OUT can't be the column's own file, by any name", and "Give FILE or `< FILE`
  to be sure". Here FILE and OUT are the very same name.
- **What it did:** printed `Saved big.txt with line 1: 19.05 -> 10.95 (swapped pair)`, and exited
  with 0. In big.txt, 19.05 had become 10.95, and the new receipt of 77.77 was lost.
- **How likely:** not very. The user has to name FILE as OUT, and the other save has to land within
  the run, which took 0.07 s here. It happened in all 15 tries with a sleep of 0.02 to 0.05 s, and in
  none of five with 0.1 s.

### For the owner to decide
1. **A private column's copy isn't private.** With `chmod 600 receipts.txt` and a umask of 022, a new
   OUT has mode 644, so other users can read the amounts. An OUT that's already there keeps its mode.
   Should a new one take the column's, as with `cp`?
2. **The gap for piped input, in the first item of the review above, needs no filter.** If
   receipts.txt has README.md's column with no final newline,
   `slipped 79.57 --fix 2 --save receipts.txt <<< "$(cat receipts.txt)"` exits with 0 and changes the
   original, since the shell has added a newline.

### What I tried, and found right
- 12,000 columns with slips planted as keystrokes in the receipt's text, such as `.5` or `12`: one
  basic slip, a wrong or dropped digit, two on different lines, and two in one amount. The true
  correction was listed every time.
- 1,085 runs of the built program, each with one system call made to fail by `strace`: every call
  on a file in a report or a save, with EIO, ENOSPC, EACCES, EROFS and EINTR. The original never
  changed. OUT was as it was with 2, and the whole copy with 0 or 101. In 38 of them, an exit with 2
  left the hidden file beside OUT.
- A report and a save from a terminal, a socket, a non-blocking pipe and a named pipe with a late
  writer. A terminal that hangs up exits with 2. A slow, non-blocking output gets the whole report.
- 42 odd ways to write a line, such as `12.50-`, `1.204,50`, `1E+03`, a lone CR and a second
  byte-order mark. None was misread, and the report and `--fix` refused the same ones.
- OUT through chains of links and linked folders, as `FILE/` or `nowhere/../FILE`, locked, or as a
  descriptor that's appending to a log. Options that are repeated, empty or lack their value.
- Six columns of 500,000 amounts meant to slow the sort or the search for repeats, 20 million blank
  lines, and a line of 200 MB. The slowest took 1.7 s.

The disk errors and refusals of access were injected. I didn't try a real failing disk, a second
user or a network folder.
