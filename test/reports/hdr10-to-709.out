Exact matrix, for linear light
                         red in             green in              blue in
  red out       3685649/3008840      -676809/3008840                    0
  green out  -5617931/133579120  139197051/133579120                    0
  blue out    -1323971/67420360    -1514763/19262960  148092003/134840720

The same, to six places
                red in   green in   blue in
  red out     1.224940  -0.224940  0.000000
  green out  -0.042057   1.042057  0.000000
  blue out   -0.019638  -0.078636  1.098274

Integer matrix, in signed 12-bit words
             red in  green in  blue in
  red out      1254      -230        0
  green out     -43      1067        0
  blue out      -20       -81     1125
  out = (row's sum of coefficient * in, plus 512) >> 10

Gray: exact
  Every row adds up to 1024, so equal inputs come out unchanged.

Worst error: at most 0.9763 output codes
  Before the shift rounds, it's 0.4763, in blue out for the input 0 1023 0.

Accumulator: 22 bits, signed
  With 10-bit inputs, sums in any order stay from -235290 to 1283354.

Source colors that the target can't show, along with mixes near them
  red      needs red 22.5% above full, green 4.206% below zero, blue 1.964% below zero
  green    needs red 22.5% below zero, green 4.206% above full, blue 7.864% below zero
  blue     needs blue 9.828% above full
  yellow   needs blue 9.828% below zero
  cyan     needs red 22.5% below zero, green 4.206% above full, blue 1.964% above full
  magenta  needs red 22.5% above full, green 4.206% below zero, blue 7.864% above full
  Clip each output to its range after the shift.
