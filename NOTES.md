# Notes

## Open questions
None.

## Rules that must always hold
1. With `--white keep`, or a shared white, the exact matrix makes the target give off the same light
   as the source. With `adapt`, it's that light after the Bradford transform. With `fit`, it's that
   light times one factor above 0, so every color keeps its coordinates. Nothing is rounded.
2. When two panels share a white, every valid gray comes out exactly as it went in. If nothing is
   held, so does a gray of any size. A valid gray has three equal inputs that fit the input size.
3. Every coefficient fits the word.
4. No valid input overflows the stated accumulator.
5. No valid input is further off than the stated worst error.
6. Primaries on one line, or a white outside their triangle, are refused with the reason.
7. A color that's listed really can't be shown, and if none is listed, every source color can be.
8. The report calls gray exact, in either form, just when every valid gray comes out unchanged.
   Plain "Gray: exact" is for grays of any size.
9. A number in a panel's file is read with exactly the value that it's written with.
10. No report is ever made from a coordinate outside -2 to 2.
11. No panel's file or word size, however large, makes the command crash or read without end.
12. With `adapt`, gray is kept as in rule 2, whatever the two whites are.
13. With `fit`, no gray is clipped: each output is from 0 to the gray's own level. That's for grays
    of any size if the whites differ, and for those of rule 2 if they don't.
14. When the whites have equal values, all three choices give the same answer, with no part on the
    whites and no refusal of them.
15. With any choice and any shift, rules 3, 4, 5, 7 and 8 are true of the matrices that are printed,
    held or not.
16. A report made with `--shift N` has just that shift.
17. When anything is held, a tint is never blamed on the whites alone, and the part on the whites
    says that it's about the exact matrix.
18. A word size that a refusal names, if it's at most 4096, gives a report with the same panels,
    choice, shift and input size.

## Other rules
- With `keep`, which is the default, both whites count as equally bright, and gray keeps the
  source's tint.
- `adapt` uses the linear Bradford transform, with the rows 0.8951 0.2664 -0.1614, -0.7502 1.7135
  0.0367 and 0.0389 -0.0685 1.0296. It refuses a white with a response of 0 or less.
- `fit` divides `keep`'s matrix by its largest row sum, even if that brightens. It refuses a source's
  white that's outside the target's triangle, but takes one on an edge.
- The report begins with a part on the whites whenever they differ at all, even if the rounded rows
  then give "Gray: exact".
- The factor, x and y in that part are rounded to six places as the entries are, so a tiny factor
  is shown as 0.000000.
- A gray is judged before any clipping, so one that comes out above full counts as changed.
- The word size is a coefficient's, sign included.
- A white on an edge of its own panel's triangle is refused.
- The list of colors that can't be shown is drawn from the seven corners: red, green, blue, yellow,
  cyan, magenta and white. Every other source color is a mix of these and black.
- The worst error is a bound, which allows half a code for the rounding of any shift. So "at most
  0.5" may stand for a panel converted to itself, though no output is off at all.
- All nine coefficients share one shift. Without `--shift`, it's the largest at which they all fit.
  It's never negative, so a word that can't hold them at a shift of 0 is refused, even with
  `--shift`. It's told the size that would do, even if that's above 4096.
- A rounded row's sum is the nearest whole number to the exact sum, and the larger in a tie. The
  numbers that would lose the most by rounding down are rounded up, and the leftmost first in a tie.
- With `--shift`, a rounded number that doesn't fit is held at the nearer end of the word's range,
  and the rest of its row is left as it was rounded.
- A shift at which holding would break rule 2, 12 or 13 is refused, and never let out with a warning.
- With `--shift`, a word that's refused, as too small or for gray's sake, is told the smallest size at
  which nothing would be held, even if a smaller one would give a report.
- With `fit`, held rows may all add up to 0. The report then says that white comes out black, in
  place of its x and y.
- The accumulator is always signed, even if no sum is negative, and has room for the half that's
  added before the shift.
- Errors and percentages are rounded up to four significant digits, so that none is understated or
  shown as 0. One with more digits before its point is rounded up to a whole number.
- Of the coordinates, only the white's y has to be above 0.
- A file's first mistake is the one reported, and its triangle is judged only if it has none. On
  one line, the order is the number of words, the color, x and then y.
- A panel's file has each of the four colors exactly once, in upper or lower case. A number has no
  exponent and no decimal comma.
- A file that's too large is refused for that, whatever mistakes it holds.
- Both files are judged first, then the whites, then the word, and then the shift. If both panels or
  both whites are at fault, only the source is reported. A refusal prints no part of the report.
