Exact matrix, for linear light
             red in  green in  blue in
  red out    224/81      11/9  -242/81
  green out   -7/27       4/9    22/27
  blue out   56/351      1/39    22/27

The same, to six places
                red in  green in    blue in
  red out     2.765432  1.222222  -2.987654
  green out  -0.259259  0.444444   0.814815
  blue out    0.159544  0.025641   0.814815

Integer matrix, in signed 4-bit words
             red in  green in  blue in
  red out         7         5       -8
  green out      -1         2        3
  blue out        1         0        3
  out = (row's sum of coefficient * in, plus 2) >> 2
  Held at 7 in place of 11: red out, red in
  Held at -8 in place of -12: red out, blue in

Gray: exact
  Every row adds up to 4, so equal inputs come out unchanged.

Worst error: at most 15.74 output codes
  Before the shift rounds, it's 15.24, in red out for the input 15 0 0.

Accumulator: 9 bits, signed
  With 4-bit inputs, sums in any order stay from -120 to 182.

Source colors that the target can't show, along with mixes near them
  red      needs red 176.6% above full, green 25.93% below zero
  green    needs red 22.23% above full
  blue     needs red 298.8% below zero
  yellow   needs red 298.8% above full
  cyan     needs red 176.6% below zero, green 25.93% above full
  magenta  needs red 22.23% below zero
  Clip each output to its range after the shift.
