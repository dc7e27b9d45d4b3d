The whites differ: kept
  Colors keep their coordinates. See --white for the other choices.

Exact matrix, for linear light
                red in     green in      blue in
  red out    7918/7927            0            0
  green out          0  87881/87854            0
  blue out           0            0  88711/88684

The same, to six places
               red in  green in   blue in
  red out    0.998865  0.000000  0.000000
  green out  0.000000  1.000307  0.000000
  blue out   0.000000  0.000000  1.000304

Integer matrix, in signed 12-bit words
             red in  green in  blue in
  red out      1023         0        0
  green out       0      1024        0
  blue out        0         0     1024
  out = (row's sum of coefficient * in, plus 512) >> 10

Gray: exact for 8-bit inputs
  The rows add up to 1023, 1024 and 1024, where 1024 stands for 1.

Worst error: at most 0.5784 output codes
  Before the shift rounds, it's 0.07837, in green out for the input 0 255 0.

Accumulator: 19 bits, signed
  With 8-bit inputs, sums in any order stay from 0 to 261632.

Source colors that the target can't show, along with mixes near them
  green    needs green 0.03074% above full
  blue     needs blue 0.03045% above full
  yellow   needs green 0.03074% above full
  cyan     needs green 0.03074% above full, blue 0.03045% above full
  magenta  needs blue 0.03045% above full
  white    needs green 0.03074% above full, blue 0.03045% above full
  Clip each output to its range after the shift.
