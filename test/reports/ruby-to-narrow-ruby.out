Exact matrix, for linear light
              red in   green in  blue in
  red out      21/20    -29/600   -1/600
  green out  -63/172  2349/1720   1/1720
  blue out         0          0        1

The same, to six places
                red in   green in    blue in
  red out     1.050000  -0.048333  -0.001667
  green out  -0.366279   1.365698   0.000581
  blue out    0.000000   0.000000   1.000000

Integer matrix, in signed 10-bit words
             red in  green in  blue in
  red out       269       -12       -1
  green out     -94       350        0
  blue out        0         0      256
  out = (row's sum of coefficient * in, plus 128) >> 8

Gray: exact
  Every row adds up to 256, so equal inputs come out unchanged.

Worst error: at most 2.792 output codes
  Before the shift rounds, it's 2.292, in red out for the input 0 0 1023.

Accumulator: 20 bits, signed
  With 10-bit inputs, sums in any order stay from -96162 to 358178.

Source colors that the target can't show, along with mixes near them
  red      needs red 5% above full, green 36.63% below zero
  green    needs red 4.834% below zero, green 36.57% above full
  blue     needs red 0.1667% below zero
  yellow   needs red 0.1667% above full
  cyan     needs red 5% below zero, green 36.63% above full
  magenta  needs red 4.834% above full, green 36.57% below zero
  Clip each output to its range after the shift.
