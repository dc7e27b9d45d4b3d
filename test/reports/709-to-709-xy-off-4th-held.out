The whites differ: kept
  Colors keep their coordinates. See --white for the other choices.
  That's the exact matrix, but coefficients are held.

Exact matrix, for linear light
                      red in           green in            blue in
  red out    8686046/8690535                  0                  0
  green out                0  96405457/96400290                  0
  blue out                 0                  0  13902281/13888500

The same, to six places
               red in  green in   blue in
  red out    0.999483  0.000000  0.000000
  green out  0.000000  1.000054  0.000000
  blue out   0.000000  0.000000  1.000992

Integer matrix, in signed 12-bit words
             red in  green in  blue in
  red out      2047         0        0
  green out       0      2047        0
  blue out        0         0     2047
  out = (row's sum of coefficient * in, plus 1024) >> 11
  Held at 2047 in place of 2048: green out, green in
  Held at 2047 in place of 2050: blue out, blue in

Gray: exact for 10-bit inputs
  The rows add up to 2047, 2047 and 2047, where 2048 stands for 1.

Worst error: at most 2.015 output codes
  Before the shift rounds, it's 1.515, in blue out for the input 0 0 1023.

Accumulator: 22 bits, signed
  With 10-bit inputs, sums in any order stay from 0 to 2095105.

Source colors that the target can't show, along with mixes near them
  green    needs green 0.00536% above full
  blue     needs blue 0.09923% above full
  yellow   needs green 0.00536% above full
  cyan     needs green 0.00536% above full, blue 0.09923% above full
  magenta  needs blue 0.09923% above full
  white    needs green 0.00536% above full, blue 0.09923% above full
  Clip each output to its range after the shift.
