Exact matrix, for linear light
             red in  green in  blue in
  red out         1         0        0
  green out       0         1        0
  blue out        0         0        1

The same, to six places
               red in  green in   blue in
  red out    1.000000  0.000000  0.000000
  green out  0.000000  1.000000  0.000000
  blue out   0.000000  0.000000  1.000000

Integer matrix, in signed 12-bit words
             red in  green in  blue in
  red out      2047         0        0
  green out       0      2047        0
  blue out        0         0     2047
  out = (row's sum of coefficient * in, plus 1024) >> 11
  Held at 2047 in place of 2048: red out, red in
  Held at 2047 in place of 2048: green out, green in
  Held at 2047 in place of 2048: blue out, blue in

Gray: exact for 10-bit inputs
  The rows add up to 2047, 2047 and 2047, where 2048 stands for 1.

Worst error: at most 0.9996 output codes
  Before the shift rounds, it's 0.4996, in red out for the input 1023 0 0.

Accumulator: 22 bits, signed
  With 10-bit inputs, sums in any order stay from 0 to 2095105.

Source colors that the target can't show: none
