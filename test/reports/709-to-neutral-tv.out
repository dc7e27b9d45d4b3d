The whites differ: kept
  Colors keep their coordinates. See --white for the other choices.

Exact matrix, for linear light
                                red in                      green in                       blue in
  red out    535199679548/613474478325  5307688382753/38648892134475    -75057705431/5521270304925
  green out  39522364444/1150529244375     156239147969/164361320625           38724831/2382048125
  blue out   20582350084/2632032299575  2981065096291/71064872088525  9642657218483/10152124584075

The same, to six places
               red in  green in    blue in
  red out    0.872407  0.137331  -0.013594
  green out  0.034351  0.950583   0.016257
  blue out   0.007820  0.041949   0.949817

Integer matrix, in signed 8-bit words
             red in  green in  blue in
  red out       112        18       -2
  green out       4       122        2
  blue out        1         5      122
  out = (row's sum of coefficient * in, plus 64) >> 7

Gray: exact
  Every row adds up to 128, so equal inputs come out unchanged.

Worst error: at most 2.002 output codes
  Before the shift rounds, it's 1.502, in red out for the input 255 255 0.

Accumulator: 17 bits, signed
  With 8-bit inputs, sums in any order stay from -510 to 33214.

Source colors that the target can't show, along with mixes near them
  blue    needs red 1.36% below zero
  yellow  needs red 0.9739% above full
  white   needs green 0.1192% above full
  Clip each output to its range after the shift.
