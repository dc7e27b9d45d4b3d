Exact matrix, for linear light
                              red in                 green in                  blue in
  red out      2785571537/1677558947    -985802650/1677558947    -122209940/1677558947
  green out  -4638020506/37238079773  42187016744/37238079773   -310916465/37238079773
  blue out      -97469024/5369968309  -3780738464/37589778163  42052799795/37589778163

The same, to six places
                red in   green in    blue in
  red out     1.660491  -0.587641  -0.072850
  green out  -0.124550   1.132900  -0.008349
  blue out   -0.018151  -0.100579   1.118730

Integer matrix, in signed 10-bit words
             red in  green in  blue in
  red out       425      -150      -19
  green out     -32       290       -2
  blue out       -5       -26      287
  out = (row's sum of coefficient * in, plus 128) >> 8

Gray: exact
  Every row adds up to 256, so equal inputs come out unchanged.

Worst error: at most 1.103 output codes
  Before the shift rounds, it's 0.6029, in blue out for the input 255 255 0.

Accumulator: 18 bits, signed
  With 8-bit inputs, sums in any order stay from -43095 to 108503.

Source colors that the target can't show, along with mixes near them
  red      needs red 66.05% above full, green 12.46% below zero, blue 1.816% below zero
  green    needs red 58.77% below zero, green 13.29% above full, blue 10.06% below zero
  blue     needs red 7.285% below zero, green 0.835% below zero, blue 11.88% above full
  yellow   needs red 7.285% above full, green 0.835% above full, blue 11.88% below zero
  cyan     needs red 66.05% below zero, green 12.46% above full, blue 1.816% above full
  magenta  needs red 58.77% above full, green 13.29% below zero, blue 10.06% above full
  Clip each output to its range after the shift.
