# Reviews

## 2027-01-07, at e3c0160 (after `--shift`)

**No bug found.**

### For the owner to decide
Each of these follows README.md or NOTES.md, but could hurt a user. bt709.txt and bt2020.txt are in
panels/.

1. **A shift is refused for gray's sake when no valid gray would change.**
   `bt709.txt bt709.txt --bits 12 --input-bits 10 --shift 11` exits with 1, with each choice of
   `--white`: "holding them to 12 would change gray". Held as TICKET.md says, the matrix would be
   2047 times the identity, which leaves all 1,024 grays unchanged. So here the ticket and SPEC.md
   could both be met, and the reason given isn't true of the user's inputs. This is part of the open
   question in NOTES.md. The same command with a white of `0.31271 0.32902` in the target prints just
   those integers.
2. **A badly tinted gray is refused or printed, depending on the white's fifth digit.**
   `bt2020.txt bt709.txt --bits 12 --input-bits 10 --shift 11` is refused. With the target's white
   written as `0.31271 0.32902`, it exits with 0, and white comes out as 347 887 901. The "Held at"
   lines and the worst error of 677 codes are true. But the report begins "Colors keep their
   coordinates", and puts the tint under "Gray: the whites differ", though holding causes nearly all
   of it. `--white fit` says the same, and puts white at x 0.263397. Should these lines name holding?
3. **The part on gray ignores `--input-bits`.** With bt709.txt as the source, a copy whose white's x
   is 0.3128 as the target, and `--bits 12 --input-bits 8`, it says "Gray: the whites differ", though
   all 256 grays come out unchanged. That errs on the safe side, but could send a user after a tint
   that isn't there.
4. **A file that's cut short inside its last number is taken.** The first 107 bytes of bt709.txt end
   in `white 0.3127 0.32`. As the target for bt709.txt at `--bits 12`, they give rows that add up to
   968, 1049 and 963. A slip such as 0.006 for blue's 0.060 is taken too, with "Gray: exact". The
   report doesn't repeat the coordinates that it read, so it doesn't show the cause of either.

### What was tried
- The 24 given cases, which all match.
- 12,000 random runs against a new model in Python's fractions, comparing every word of the report,
  or the refusal's reason and exit code. They had standard, nearly equal, imaginary and coarse-grid
  panels (for ties and edges), each choice of `--white`, words of 1 to 128 bits, and shifts of 0 to
  4096. About 1,100 held a coefficient. None differed.
- Odd files: byte-order marks, CR LF, CR alone, UTF-16, Latin-1 comments, a color in a comment or
  given twice, decimal commas, exponents, `1/0`, NUL, and a number just past 2.
- Links, a loop of links, a folder, a name that isn't UTF-8, slow and named pipes, one pipe for both
  panels, /dev/zero, the report as a panel, and full or closed output.
- Odd, repeated and out-of-range options.
- 60 runs with files near 65536 bytes, at 4096 bits or a shift of 4096, with thin triangles and
  whites a hair from an edge. None crashed. The slowest took 8 s, and the largest 36 MB.
