# keepgray

keepgray is a command for people who write a television's software. You give it the measured red,
green, blue and white of two panels. It derives the exact matrix that converts linear light from one
to the other, and picks the integer coefficients to load into a chip.

A gray has equal red, green and blue, and stays gray as long as the matrix's three rows add up to
the same sum. If you round the nine coefficients one by one, a row can gain or lose a step, which
tints gray. keepgray rounds each row's numbers together, so that the row keeps its sum.

## An example

Each panel is described by a small file, with the x and y of its four colors. This is
panels/bt709.txt, one of three samples:

    # ITU-R BT.709, with a D65 white
    red   0.640  0.330
    green 0.300  0.600
    blue  0.150  0.060
    white 0.3127 0.3290

From the project's top folder, build the command, and convert from BT.2020 to BT.709 with 12-bit
coefficients and 10-bit inputs:

```sh
stet release -o out/keepgray
out/keepgray panels/bt2020.txt panels/bt709.txt --bits 12 --input-bits 10
```

The second command prints this report:

    Exact matrix, for linear light
                                  red in                 green in                  blue in
      red out      2785571537/1677558947    -985802650/1677558947    -122209940/1677558947
      green out  -4638020506/37238079773  42187016744/37238079773   -310916465/37238079773
      blue out      -97469024/5369968309  -3780738464/37589778163  42052799795/37589778163

    The same, to six places
                    red in   green in    blue in
      red out     1.660491  -0.587641  -0.072850
      green out  -0.124550   1.132900  -0.008349
      blue out   -0.018151  -0.100579   1.118730

    Integer matrix, in signed 12-bit words
                 red in  green in  blue in
      red out      1700      -602      -74
      green out    -127      1160       -9
      blue out      -19      -103     1146
      out = (row's sum of coefficient * in, plus 512) >> 10

    Gray: exact
      Every row adds up to 1024, so equal inputs come out unchanged.

    Worst error: at most 1.098 output codes
      Before the shift rounds, it's 0.5977, in red out for the input 1023 1023 0.

    Accumulator: 22 bits, signed
      With 10-bit inputs, sums in any order stay from -691548 to 1739612.

    Source colors that the target can't show, along with mixes near them
      red      needs red 66.05% above full, green 12.46% below zero, blue 1.816% below zero
      green    needs red 58.77% below zero, green 13.29% above full, blue 10.06% below zero
      blue     needs red 7.285% below zero, green 0.835% below zero, blue 11.88% above full
      yellow   needs red 7.285% above full, green 0.835% above full, blue 11.88% below zero
      cyan     needs red 66.05% below zero, green 12.46% above full, blue 1.816% above full
      magenta  needs red 58.77% above full, green 13.29% below zero, blue 10.06% above full
      Clip each output to its range after the shift.

The `>>` is an arithmetic shift, which rounds down. Errors are measured before any clipping, in
codes on the inputs' scale. The worst error is a bound that allows half a code for the shift's
rounding, so even a panel that's converted to itself may get "at most 0.5".

"Gray: exact" holds for grays of any size. A *valid* gray has three equal inputs that fit
`--input-bits`. If some row doesn't add up to 2^shift, but by too little to change any valid gray,
the report says so:

    Gray: exact for 8-bit inputs
      The rows add up to 1023, 1024 and 1024, where 1024 stands for 1.

## A panel's file

Give the CIE 1931 x and y of each color, in any order. A number is a decimal or a fraction such as
`1/3`, and every digit is kept. `#` starts a comment. A line, and its comment, ends at a line feed, a
carriage return or the pair CR LF, and a file may mix them.

Every x and y has to be from -2 to 2, ends included, which leaves room for imaginary primaries.
Write other units as fractions: HDR10's `red 34000 16000` is `red 34000/50000 16000/50000`. A slip
that stays inside the range, such as 0.064 for 0.64, can't be told from a measurement. Nor can a
file that's cut short inside its last number, so check your numbers.

A file, or a pipe, may have 65536 bytes, comments and all. A longer one is refused at once.

A panel is refused if its primaries lie on one line, its white isn't strictly inside their triangle,
or its white's y isn't above 0.

## Options

The first file is the source panel, and the second is the target.

| Option | What it sets | Values | If it's left out |
|-|-|-|-|
| `--bits N` | The size of a coefficient's word, sign included | 1 to 4096 | It's required. |
| `--input-bits N` | The size of an unsigned input | 1 to 4096 | It's the same as `--bits`. |
| `--white CHOICE` | What to do if the whites differ | `keep`, `adapt` or `fit` | It's `keep`. |
| `--shift N` | The shift, which all nine coefficients share | 0 to 4096 | It's the largest that fits. |

If an option is repeated, the last one wins, and the earlier values aren't checked.

### When the whites differ

A measured panel almost never has the source's white. `--white` says what to do then, and the
report begins by saying what was done. The rest of it is about the matrix that results. If the
whites have equal values, the choice changes nothing.

**`--white keep`** is the default. Use it when every color has to keep both its coordinates and its
brightness. Both whites count as equally bright, and gray keeps the source's tint, but the brightest
grays may clip and change tint. Here, white needs green 4.856% above full:

```sh
out/keepgray panels/dci-p3.txt panels/bt709.txt --bits 12 --white keep
```

The report begins:

    The whites differ: kept
      Colors keep their coordinates. See --white for the other choices.

**`--white adapt`** makes the source's white come out as the target's, by the linear Bradford
transform. Use it when gray should be the panel's own, at full brightness. Every valid gray
comes out exactly as it went in, and the other colors' coordinates move with the white. A white is
refused if one of its three Bradford responses isn't above 0, which takes a strongly colored one.

```sh
out/keepgray panels/dci-p3.txt panels/bt709.txt --bits 12 --white adapt
```

The report begins:

    The whites differ: adapted
      The source's white becomes the target's, by the Bradford transform.

**`--white fit`** keeps every color's coordinates, and changes the brightness so that the source's
white just fits. Use it when the panel has to measure as the source does, and can spare some light.
No gray is clipped, though other colors may be. It nearly always dims, but with imaginary primaries
it may brighten. A source's white that's outside the target's triangle is refused, and one on an
edge is taken.

```sh
out/keepgray panels/dci-p3.txt panels/bt709.txt --bits 12 --white fit
```

The report begins:

    The whites differ: fitted
      Colors keep their coordinates, at 0.953693 times the brightness.
      The integer matrix puts white at x 0.313946, y 0.350947.

That x and y are what a calibrator would measure, with each channel driven in proportion to its
integer row's sum.

### When the chip's shift is wired in

The command picks the largest shift at which every coefficient fits. `--shift N`, from 0 to 4096,
makes it use N instead, with any choice of `--white`. A coefficient that's then too large for the
word is held at the nearer end of the word's range, as a chip's register would hold it:

```sh
out/keepgray panels/dci-p3.txt panels/bt709.txt --bits 12 --input-bits 10 --shift 11
```

The report's integer matrix is then:

    Integer matrix, in signed 12-bit words
                 red in  green in  blue in
      red out      2047      -480        0
      green out     -79      2047        0
      blue out      -37      -168     1955
      out = (row's sum of coefficient * in, plus 1024) >> 11
      Held at 2047 in place of 2295: red out, red in
      Held at 2047 in place of 2226: green out, green in

The parts on gray, the worst error and the accumulator, and `fit`'s x and y, are worked out from the
integers that are printed. The exact matrix and the missing colors don't depend on the shift.

When anything is held, the part on the whites has "That's the exact matrix, but coefficients are
held." as its third line. If a valid gray changes too, the part on gray shows what holding did:

    Gray: the whites differ, and coefficients are held
      The rows add up to 1567, 1968 and 1750, where 2048 stands for 1.
      With nothing held, they'd add up to 1815, 2147 and 1750.

Holding never gets to spoil a gray that's promised. With a shared white or `adapt`, the shift is
refused just if a valid gray would change, so the answer can depend on `--input-bits`. With `fit` and
whites that differ, it's refused if a held row adds up to less than 0 or more than 2^N.

```sh
out/keepgray panels/bt2020.txt panels/bt709.txt --bits 12 --shift 11
```

That prints this message, and exits with 1:

    keepgray: at a shift of 11 the coefficients need 13 bits, and holding them to 12 would change gray

A word that's too small at every shift is refused too, with the smallest size at which nothing
would be held. With `--bits 2`, the message is:

    keepgray: at a shift of 11 the coefficients need 13 bits, and --bits is 2

## Exit codes

| Code | What happened |
|-|-|
| 0 | The report was printed. |
| 1 | A panel is refused, a white can't be adapted or fitted, the word is too small at every shift, or holding would spoil gray. |
| 2 | The command line is wrong, or a file can't be read, is too large or has a mistake. |
| 3 | The report couldn't be written. |
| 141 | The output went to a pipe that was closed early. There's no message. |

Both files are judged first, then the whites, then the word, and then the shift.

## What's proved

Stet's prover checks the program's claims for every input. These are the promises that matter most:

- When two panels share a white, or with `adapt`, every valid gray comes out exactly as it went in.
  With `--shift`, that's checked on every call, and a shift that would break it is refused.
- Every coefficient fits the word, and no valid input overflows the stated accumulator.
- No output for a valid input is further off than the stated worst error.
- Primaries on one line, or a white outside their triangle, are refused.

How the command joins its steps up, its exit codes, and most of the report's words and layout are
[only tested](#whats-only-tested).

### The full list

These hold for all coordinates from -2 to 2, all word sizes from 1 to 4096, any `--shift` or none,
and each choice of `--white` unless one is named. Where a rule says that a value is "found", working
it out is proved, and printing it is only tested.

**Reading**
- A number gets exactly the value that it's written with. Every decimal and fraction is accepted as
  a number, and nothing else is.
- Each color gets the x and y from a line that names it.
- No panel is made from a coordinate outside -2 to 2. Two numbers are accepted as an x and a y
  exactly when both are in that range, and one that's found to be out of range really is.
- A panel is refused exactly when its primaries lie on one line, its white isn't strictly inside
  their triangle, or its white's y isn't above 0. The reason that's chosen is true.

**The whites**

The rules on light are about the exact matrix, and count both panels' whites as equally bright. The
integers follow it only to within the worst error, which can be hundreds of codes if one is held.
- Two whites count as shared exactly when their coordinates have equal values. No choice then
  refuses them, and all three give the same exact matrix.
- With `keep` or a shared white, the exact matrix makes the target give off the same light as the
  source. `keep` refuses no white.
- With `adapt`, whites that differ are refused exactly when one has a Bradford response of 0 or
  less. If both have, the source is blamed. Otherwise the exact matrix scales each of a color's
  three responses by the ratio of the target white's to the source white's.
- With `fit`, whites that differ are refused exactly when the source's is outside the target's
  triangle. Otherwise the exact matrix gives the source's light times the factor that's found, so
  every color keeps its coordinates, and its largest row adds up to just 1.
- With `fit`, the x and y that are found are exactly those of the target's light, when it's driven
  by the integer rows' sums. There's an x and y unless those sums are all 0, which only holding can
  cause.

**The matrices**
- Each rounded number is less than one step from its exact value. Each rounded row has the nearest
  sum to the exact one, no other row with that sum is closer, and ties go to the left.
- Every coefficient fits the word. It's the rounded number if that fits, and otherwise the nearer
  end of the word's range.
- With `--shift N`, the shift is N. Without it, the shift is the largest at which the rounded rows
  fit, and nothing is held.
- A word is refused as too small just if no shift fits, with `--shift` or without. The size that's
  found then is the smallest at which some shift fits, or with `--shift N`, at which N does.
- A word size that's found for any refusal, if it's at most 4096, isn't refused with the same
  panels, choice, shift and input size.

**Gray**

Outputs are taken before any clipping, so a gray that comes out above full counts as changed.
- With a shared white or `adapt`, every valid gray comes out exactly as it went in, on all three
  outputs. If nothing is held, so does a gray of any size.
- With `fit` and whites that differ, no gray of any size is clipped: each output is from 0 to the
  gray's level. Holding may still tint it badly, as it may with `keep`.
- Rounding alone never breaks those two rules. Holding can, so they're checked on every call with
  `--shift N`. It's refused just if a valid gray would change for the first rule, or a held row's sum
  isn't from 0 to 2^N for the second. The word size that's named is the smallest at which nothing
  would be held.
- The report calls gray exact just when every valid gray comes out unchanged, and so always for a
  shared white. It says plain "Gray: exact" just when grays of any size do, and otherwise names the
  inputs' size.
- When a valid gray changes, the heading is "Gray: the whites differ" if nothing is held, and adds
  "and coefficients are held" if anything is.

**The report**
- It begins "The whites differ" just when they do. That part's heading names the choice, and if
  anything is held, the part says so.
- No output for a valid input is further from the exact one than the figure that follows "at most".
- The channel and input that are found are the worst before the shift, and that error is exact. The
  "at most" figure is that error plus half a code, or plus nothing at a shift of 0, rounded up by no
  more than 0.1%. Apart from that rounding, it's within one code of that input's real error.
- No product or partial sum of a valid input overflows the number of bits that follows
  "Accumulator:", in any order, and with one bit fewer some sum would. The range that's found is
  reached at both ends.
- A color is found to be missing exactly when the exact matrix takes it outside the target's range,
  and each channel's side and amount are exact. The report says "none" just when no color is
  missing, and the exact matrix then keeps every source color in range. With `adapt` or `fit`,
  that's the color once it's adapted or scaled.
- A figure that's rounded up is never below its value, nor over 0.1% above it. An entry to six
  places is the nearest such decimal.

**Running**
- Every read of a file or a pipe has a limit of at most 65536 bytes.
- Each step from a file's bytes to the report's text comes to an end.
- No index, sum or conversion in the program's own code can fail. That leaves out the libraries,
  running out of memory or stack, and the five checks below that would panic.

### Where the proofs stop

The claims take a television to compute `(row's sum + half) >> shift`, as src/pixel.stet says, and
a written number to mean what src/numeral.stet says. They rely on the claims of Stet's `big` and
std.

## What's checked as it runs

- An exact entry is printed with its true value. Reducing it uses a greatest common divisor that
  isn't proved, so every call checks that it leaves no remainder.
- Four divisions check that their divisor isn't 0.

Either would stop the command with a panic, before it prints anything.

With `--shift`, the first two rules under "Gray" are checked too, and a shift that breaks one is
refused.

## What's only tested

- That the command gives each step the right panel, sizes, shift and choice, gives each part of the
  report the integers that are printed, prints every part, and exits with the right code.
- That the files are judged first, then the whites, and then the word, and that a refusal names the
  right file.
- That a file of just 65536 bytes is accepted, and that a longer or endless one is refused at once.
- That the command takes just the sizes from 1 to 4096 and the shifts from 0 to 4096, and that the
  largest words and files don't run it out of memory.
- That the last of a repeated option wins.
- Splitting a file into lines and numbering them, that a good file is accepted, and which mistake is
  reported in a bad one.
- The report's other words and its layout: each entry's place in its table, the formula for `out`,
  the "Held at" lines, the lines under the headings, such as those with the rows' sums or `fit`'s
  factor, x and y, the list of colors with its percentages, and the words of a refusal, such as an
  edge's name.
- Which channels are on in each named color, that fractions are in lowest terms, and that a figure
  has just four digits.

The tests use the matrices in ITU-R BT.2087, BT.2407 and CSS Color 4, a row of Lindbloom's adapted
sRGB matrix, and brute force over small inputs. test/model.py checks the printed report for 1,500
random pairs of panels, 1,000 more at a wired shift and 300 that are nearly equal, with each choice,
against a separate model in Python. It tries every valid gray of up to 12 bits, and each word size
that a refusal names. test/large.sh, test/large_whites.sh and test/large_shift.sh run words of 4096
bits, a shift of 4096, and files that long coordinates fill to 65536 bytes.

## Working on the code

These two commands prove the claims, and run the tests and scripts:

```sh
stet prove --thorough
stet test --thorough --scripts
```

Start reading at `run` in src/main.stet. It reads each panel (src/panel_file.stet and
src/panel.stet), derives the exact matrix (src/whites.stet), picks the integers (src/chip.stet) and
words the report (src/report.stet). src/gray.stet says what's promised for gray and how it's judged.
The longer proofs are in src/proofs/.

A module's tests are beside it. Those of the whole command are in src/command/, with a file for each
subject, and the reports that they expect are in test/reports/.
