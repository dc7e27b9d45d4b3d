The whites differ: kept
  Colors keep their coordinates. See --white for the other choices.

Exact matrix, for linear light
                                  red in                        green in                      blue in
  red out    1431756806966/1477456645425  28398069960277/186159537323550   -21136111441/1399695769350
  green out    52864768499/1534738734375       835936463221/876993562500      4765415517/292331187500
  blue out     55061542378/9507239936425  15949786245119/513390956566950  3034807960991/4314209719050

The same, to six places
               red in  green in    blue in
  red out    0.969069  0.152547  -0.015101
  green out  0.034445  0.953184   0.016301
  blue out   0.005792  0.031068   0.703445

Integer matrix, in signed 16-bit words
             red in  green in  blue in
  red out      3969       625      -62
  green out     141      3904       67
  blue out       24       127     2881
  out = (row's sum of coefficient * in, plus 2048) >> 12

Gray: the whites differ
  The rows add up to 4532, 4112 and 3032, where 4096 stands for 1.
  Each is the nearest sum to the source's white.

Worst error: at most 0.6404 output codes
  Before the shift rounds, it's 0.1404, in blue out for the input 0 1023 1023.

Accumulator: 24 bits, signed
  With 10-bit inputs, sums in any order stay from -63426 to 4701710.

Source colors that the target can't show, along with mixes near them
  blue    needs red 1.511% below zero
  yellow  needs red 12.17% above full
  white   needs red 10.66% above full, green 0.3932% above full
  Clip each output to its range after the shift.
