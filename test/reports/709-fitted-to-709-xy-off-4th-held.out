The whites differ: fitted
  Colors keep their coordinates, at 0.999009 times the brightness.
  That's the exact matrix, but coefficients are held.
  The integer matrix puts white at x 0.312735, y 0.329048.

Exact matrix, for linear light
                          red in             green in  blue in
  red out    155984600/156220071                    0        0
  green out                    0  865627850/866440337        0
  blue out                     0                    0        1

The same, to six places
               red in  green in   blue in
  red out    0.998493  0.000000  0.000000
  green out  0.000000  0.999062  0.000000
  blue out   0.000000  0.000000  1.000000

Integer matrix, in signed 12-bit words
             red in  green in  blue in
  red out      2045         0        0
  green out       0      2046        0
  blue out        0         0     2047
  out = (row's sum of coefficient * in, plus 1024) >> 11
  Held at 2047 in place of 2048: blue out, blue in

Gray: the whites differ, and coefficients are held
  The rows add up to 2045, 2046 and 2047, where 2048 stands for 1.
  With nothing held, they'd add up to 2045, 2046 and 2048.

Worst error: at most 0.9996 output codes
  Before the shift rounds, it's 0.4996, in blue out for the input 0 0 1023.

Accumulator: 22 bits, signed
  With 10-bit inputs, sums in any order stay from 0 to 2095105.

Source colors that the target can't show: none
