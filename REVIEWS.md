# Reviews

## 2027-01-07, at e3c0160 (after `--shift`)

**No bug found.**

### For the owner to decide
Each of these follows README.md or NOTES.md, but could hurt a user. bt709.txt and bt2020.txt are in
panels/.

1. **A shift is refused for gray's sake when no valid gray would change.**
   `bt709.txt bt709.txt --bits 12 --input-bits 10 --shift 11` exits with 1, with each choice of
   `--white`: "holding them to 12 would change gray". Held as TICKET.md says, the matrix would be
   2047 times the identity, which leaves all 1,024 grays unchanged. So here the ticket and SPEC.md
   could both be met, and the reason given isn't true of the user's inputs. This is part of the open
   question in NOTES.md. The same command with a white of `0.31271 0.32902` in the target prints just
   those integers.
2. **A badly tinted gray is refused or printed, depending on the white's fifth digit.**
   `bt2020.txt bt709.txt --bits 12 --input-bits 10 --shift 11` is refused. With the target's white
   written as `0.31271 0.32902`, it exits with 0, and white comes out as 347 887 901. The "Held at"
   lines and the worst error of 677 codes are true. But the report begins "Colors keep their
   coordinates", and puts the tint under "Gray: the whites differ", though holding causes nearly all
   of it. `--white fit` says the same, and puts white at x 0.263397. Should these lines name holding?
3. **The part on gray ignores `--input-bits`.** With bt709.txt as the source, a copy whose white's x
   is 0.3128 as the target, and `--bits 12 --input-bits 8`, it says "Gray: the whites differ", though
   all 256 grays come out unchanged. That errs on the safe side, but could send a user after a tint
   that isn't there.
4. **A file that's cut short inside its last number is taken.** The first 107 bytes of bt709.txt end
   in `white 0.3127 0.32`. As the target for bt709.txt at `--bits 12`, they give rows that add up to
   968, 1049 and 963. A slip such as 0.006 for blue's 0.060 is taken too, with "Gray: exact". The
   report doesn't repeat the coordinates that it read, so it doesn't show the cause of either.

### What was tried
- The 24 given cases, which all match.
- 12,000 random runs against a new model in Python's fractions, comparing every word of the report,
  or the refusal's reason and exit code. They had standard, nearly equal, imaginary and coarse-grid
  panels (for ties and edges), each choice of `--white`, words of 1 to 128 bits, and shifts of 0 to
  4096. About 1,100 held a coefficient. None differed.
- Odd files: byte-order marks, CR LF, CR alone, UTF-16, Latin-1 comments, a color in a comment or
  given twice, decimal commas, exponents, `1/0`, NUL, and a number just past 2.
- Links, a loop of links, a folder, a name that isn't UTF-8, slow and named pipes, one pipe for both
  panels, /dev/zero, the report as a panel, and full or closed output.
- Odd, repeated and out-of-range options.
- 60 runs with files near 65536 bytes, at 4096 bits or a shift of 4096, with thin triangles and
  whites a hair from an edge. None crashed. The slowest took 8 s, and the largest 36 MB.

## 2027-01-07, at e788289 (a second look at the same code)

**No bug found.** The four points above are still open.

### For the owner to decide
These are small, and none gives a report that's untrue.

1. **Following a refusal's advice can lead to a second refusal.**
   `bt2020.txt bt709.txt --bits 2 --shift 11` says "the coefficients need at least 3 bits". With
   `--bits 3`, it says that they need 13, which works. TICKET.md asks for the first message as it
   is, but its size doesn't allow for the user's shift.
2. **Of a repeated option, the last wins without a word.** `--shift 11 --shift 10` gives a shift of
   10, and so does `--shift 5000 --shift 10`, though 5000 alone is a bad command line. The report
   shows the shift that was used. Neither README.md nor NOTES.md gives this rule.
3. **A file with CR alone at its lines' ends is refused for a puzzling reason.** bt709.txt written
   that way gives "there's no line for red", since its first comment runs to the end of the file.

### What was tried
The last review ran its model on words of up to 128 bits, and reports only that its largest inputs
didn't crash. This one checked the answers at large sizes, and ran the build that `stet release`
makes as well as tmp/main. Every figure in the reports below, or the refusal's reason, was compared
with a new model in Python's fractions. None differed.
- 1,200 runs with coordinates of up to 2,000 digits, and 24 with files near the size limit, at words
  and shifts of up to 4096. The numbers were chosen to be hard for long division and for the unproved
  greatest common divisor: Fibonacci ratios, 2^(64k) ± 1, huge common factors, and runs of 0 or 9.
  Every exact entry was in lowest terms.
- 1,092 runs with a white's x or y as small as 10^-65401, tiny triangles, corners at ±2, and whites
  that differ only in the last digit. 800 were refused, each rightly.
- 4,000 runs with inputs of 1 to 3 bits, among them ACES, XYZ and reordered primaries. For each
  report, every pixel went through a chip whose accumulator wraps at the stated size. None was
  further off than the stated error. Where no color is listed, and so the report doesn't say to
  clip, no output left its range, held or not.
- Those runs without `--shift` that took under half a second, against a build of 8a0c8b2, from
  before the ticket. Output, messages and exit codes were the same.
- README.md's build command and six examples, in a fresh clone.
- Text as it might be pasted: no-break and zero-width spaces, a Unicode minus, wide digits, other
  line ends, a third number, a comment that ends in half a character, and two panels in one file.
  Each was read rightly or refused.
- A panel typed at a terminal, one reached by `link/..`, and one replaced again and again during 500
  runs. Standard input as a socket can't be opened as /dev/stdin, and is refused.
- Reports of 0.5 to 1.6 MB into a non-blocking pipe, past a limit on file size, and under stop,
  continue and ending signals. No report that was cut short came with exit code 0.
