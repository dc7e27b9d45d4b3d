The whites differ: fitted
  Colors keep their coordinates, at 0.920181 times the brightness.
  That's the exact matrix, but coefficients are held.
  The integer matrix turns white to black, which has no x or y.

Exact matrix, for linear light
                          red in          green in              blue in
  red out      10985125/12067032   -790929/2011172     7997171/48268128
  green out             -89/6096         2511/2540            793/30480
  blue out   -29440135/270391128  2372787/22532594  225063241/270391128

The same, to six places
                red in   green in   blue in
  red out     0.910342  -0.393268  0.165682
  green out  -0.014600   0.988583  0.026017
  blue out   -0.108880   0.105305  0.832362

Integer matrix, in signed 2-bit words
             red in  green in  blue in
  red out         1        -2        1
  green out      -2         1        1
  blue out       -2         1        1
  out = (row's sum of coefficient * in, plus 512) >> 10
  Held at 1 in place of 932: red out, red in
  Held at -2 in place of -403: red out, green in
  Held at 1 in place of 170: red out, blue in
  Held at -2 in place of -15: green out, red in
  Held at 1 in place of 1012: green out, green in
  Held at 1 in place of 27: green out, blue in
  Held at -2 in place of -111: blue out, red in
  Held at 1 in place of 108: blue out, green in
  Held at 1 in place of 852: blue out, blue in

Gray: the whites differ, and coefficients are held
  The rows add up to 0, 0 and 0, where 1024 stands for 1.
  With nothing held, they'd add up to 699, 1024 and 849.

Worst error: at most 3.723 output codes
  Before the shift rounds, it's 3.223, in red out for the input 3 0 3.

Accumulator: 11 bits, signed
  With 2-bit inputs, sums in any order stay from -6 to 518.

Source colors that the target can't show, along with mixes near them
  red      needs green 1.46% below zero, blue 10.89% below zero
  green    needs red 39.33% below zero
  yellow   needs blue 0.3576% below zero
  cyan     needs red 22.76% below zero, green 1.46% above full
  magenta  needs red 7.603% above full
  Clip each output to its range after the shift.
