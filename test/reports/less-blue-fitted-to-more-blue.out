The whites differ: fitted
  Colors keep their coordinates, at 1.600000 times the brightness.
  The integer matrix puts white at x 0.454505, y 0.363515.

Exact matrix, for linear light
             red in  green in  blue in
  red out         1         0        0
  green out       0         1        0
  blue out        0         0      2/5

The same, to six places
               red in  green in   blue in
  red out    1.000000  0.000000  0.000000
  green out  0.000000  1.000000  0.000000
  blue out   0.000000  0.000000  0.400000

Integer matrix, in signed 12-bit words
             red in  green in  blue in
  red out      1024         0        0
  green out       0      1024        0
  blue out        0         0      410
  out = (row's sum of coefficient * in, plus 512) >> 10

Gray: the whites differ
  The rows add up to 1024, 1024 and 410, where 1024 stands for 1.
  Each is the nearest sum to the source's white.

Worst error: at most 2.1 output codes
  Before the shift rounds, it's 1.6, in blue out for the input 4095 4095 4095.

Accumulator: 23 bits, signed
  With 12-bit inputs, sums in any order stay from 0 to 4193792.

Source colors that the target can't show: none
