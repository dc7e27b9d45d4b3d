The whites differ: kept
  Colors keep their coordinates. See --white for the other choices.
  That's the exact matrix, but coefficients are held.

Exact matrix, for linear light
                            red in               green in             blue in
  red out      157811759/140813712      -3671311/15645968                   0
  green out  -240548021/6251502816  2265198887/2083834272                   0
  blue out      -8098523/450753264    -24650231/300502176  95617411/100167392

The same, to six places
                red in   green in   blue in
  red out     1.120713  -0.234649  0.000000
  green out  -0.038478   1.087034  0.000000
  blue out   -0.017967  -0.082030  0.954576

Integer matrix, in signed 8-bit words
             red in  green in  blue in
  red out       127      -128        0
  green out     -39       127        0
  blue out      -18       -84      127
  out = (row's sum of coefficient * in, plus 512) >> 10
  Held at 127 in place of 1147: red out, red in
  Held at -128 in place of -240: red out, green in
  Held at 127 in place of 1113: green out, green in
  Held at 127 in place of 977: blue out, blue in

Gray: the whites differ, and coefficients are held
  The rows add up to -1, 88 and 25, where 1024 stands for 1.
  With nothing held, they'd add up to 907, 1074 and 875.

Worst error: at most 254.7 output codes
  Before the shift rounds, it's 254.2, in red out for the input 255 0 0.

Accumulator: 17 bits, signed
  With 8-bit inputs, sums in any order stay from -32640 to 32897.

Source colors that the target can't show, along with mixes near them
  red      needs red 12.08% above full, green 3.848% below zero, blue 1.797% below zero
  green    needs red 23.47% below zero, green 8.704% above full, blue 8.204% below zero
  yellow   needs green 4.856% above full, blue 10% below zero
  cyan     needs red 23.47% below zero, green 8.704% above full
  magenta  needs red 12.08% above full, green 3.848% below zero
  white    needs green 4.856% above full
  Clip each output to its range after the shift.
