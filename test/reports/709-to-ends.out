Exact matrix, for linear light
                       red in            green in             blue in
  red out    5883074/20777805    4042526/12466683   24471563/62333415
  green out  7347904/42651459  64153130/127954377  41757535/127954377
  blue out     300884/1769643     1757620/5308929       115159/230823

The same, to six places
               red in  green in   blue in
  red out    0.283142  0.324266  0.392591
  green out  0.172278  0.501375  0.326347
  blue out   0.170025  0.331069  0.498906

Integer matrix, in signed 10-bit words
             red in  green in  blue in
  red out       145       166      201
  green out      88       257      167
  blue out       87       170      255
  out = (row's sum of coefficient * in, plus 256) >> 9

Gray: exact
  Every row adds up to 512, so equal inputs come out unchanged.

Worst error: at most 0.7455 output codes
  Before the shift rounds, it's 0.2455, in blue out for the input 255 0 255.

Accumulator: 18 bits, signed
  With 8-bit inputs, sums in any order stay from 0 to 130816.

Source colors that the target can't show: none
