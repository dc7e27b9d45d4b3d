# Notes

## Rules that must always hold
1. With `--white keep`, or a shared white, the exact matrix makes the target give off the same light
   as the source. With `adapt`, it's that light after the Bradford transform. With `fit`, it's that
   light times one factor above 0, so every color keeps its coordinates. Nothing is rounded.
2. With a shared white or `adapt`, every valid gray comes out exactly as it went in. If nothing is
   held, so does a gray of any size. A valid gray has three equal inputs that fit the input size.
3. With `fit` and whites that differ, no gray of any size is clipped: each output is from 0 to the
   gray's own level.
4. When the whites have equal values, all three choices give the same answer, with no part on the
   whites and no refusal of them.
5. With any choice and any shift, held or not, the report is true of the matrices that it prints:
   - Every coefficient fits the word.
   - No valid input overflows the stated accumulator, or is further off than the stated worst error.
   - A color that's listed really can't be shown, and if none is listed, every source color can be.
   - Gray is called exact, in either form, just when every valid gray comes out unchanged. Plain
     "Gray: exact" is for grays of any size.
6. When anything is held, a tint is never blamed on the whites alone, and the part on the whites
   says that it's about the exact matrix.
7. A report made with `--shift N` has just that shift.
8. A word size that a refusal names, if it's at most 4096, gives a report with the same panels,
   choice, shift and input size.
9. A number in a panel's file is read with exactly the value that it's written with.
10. A coordinate outside -2 to 2, primaries on one line, or a white outside their triangle are
    refused with the reason.
11. No panel's file or word size, however large, makes the command crash or read without end.

## Other rules
- The Bradford transform has the rows 0.8951 0.2664 -0.1614, -0.7502 1.7135 0.0367 and
  0.0389 -0.0685 1.0296.
- `fit`'s factor, x and y are rounded to six places, so a tiny factor is shown as 0.000000.
- If `fit`'s held rows all add up to 0, the report says that white comes out black.
- A row whose exact sum is halfway between two whole numbers is rounded to the larger sum.
- The shift is never negative, so a word that can't hold the coefficients at a shift of 0 is too
  small. It's told the size that would do, even if that's above 4096.
- The accumulator is always signed, even if no sum is negative, and has room for the half that's
  added before the shift.
- The list of colors that can't be shown is drawn from the seven corners: red, green, blue, yellow,
  cyan, magenta and white. Every other source color is a mix of these and black.
- Errors and percentages are rounded up to four significant digits, so that none is understated or
  shown as 0. One with more digits before its point is rounded up to a whole number.
- A panel's file has each of the four colors exactly once, in upper or lower case. A number has no
  exponent and no decimal comma.
- A file that's too large is refused for that, whatever mistakes it holds. Otherwise its first
  mistake is the one reported, and its triangle is judged only if it has none. On one line, the
  order is the number of words, the color, x and then y.
- If both panels are at fault, only the source is reported.
- A word that's too small at every shift is refused for that, even if holding would spoil gray too.
- A refusal prints no part of the report.
