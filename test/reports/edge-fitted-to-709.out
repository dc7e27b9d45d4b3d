The whites differ: fitted
  Colors keep their coordinates, at 0.599255 times the brightness.
  The integer matrix puts white at x 0.470241, y 0.464808.

Exact matrix, for linear light
                           red in             green in            blue in
  red out               2444/1245           -1147/1245           -52/1245
  green out  -321161998/547059225  614995019/547059225  1904279/547059225
  blue out        744292/22089039    -2700038/22089039     102934/1162581

The same, to six places
                red in   green in    blue in
  red out     1.963052  -0.921285  -0.041767
  green out  -0.587070   1.124184   0.003481
  blue out    0.033695  -0.122234   0.088539

Integer matrix, in signed 10-bit words
             red in  green in  blue in
  red out       503      -236      -11
  green out    -151       288        1
  blue out        8       -31       23
  out = (row's sum of coefficient * in, plus 128) >> 8

Gray: the whites differ
  The rows add up to 256, 138 and 0, where 256 stands for 1.
  Each is the nearest sum to the source's white.

Worst error: at most 1.208 output codes
  Before the shift rounds, it's 0.7074, in green out for the input 255 0 0.

Accumulator: 18 bits, signed
  With 8-bit inputs, sums in any order stay from -62985 to 128393.

Source colors that the target can't show, along with mixes near them
  red      needs red 96.31% above full, green 58.71% below zero
  green    needs red 92.13% below zero, green 12.42% above full, blue 12.23% below zero
  blue     needs red 4.177% below zero
  yellow   needs red 4.177% above full, blue 8.854% below zero
  cyan     needs red 96.31% below zero, green 12.77% above full, blue 3.37% below zero
  magenta  needs red 92.13% above full, green 58.36% below zero
  Clip each output to its range after the shift.
