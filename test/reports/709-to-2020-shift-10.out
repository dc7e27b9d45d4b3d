Exact matrix, for linear light
                            red in                green in                  blue in
  red out    2939026994/4684425795  9255011753/28106554770     173911579/4015222110
  green out    76515593/1107360270   6109575001/6644161620      75493061/6644161620
  blue out      12225392/745840075  1772384008/20137682025  18035212433/20137682025

The same, to six places
               red in  green in   blue in
  red out    0.627404  0.329283  0.043313
  green out  0.069097  0.919540  0.011362
  blue out   0.016391  0.088013  0.895595

Integer matrix, in signed 12-bit words
             red in  green in  blue in
  red out       643       337       44
  green out      71       941       12
  blue out       17        90      917
  out = (row's sum of coefficient * in, plus 512) >> 10

Gray: exact
  Every row adds up to 1024, so equal inputs come out unchanged.

Worst error: at most 1.109 output codes
  Before the shift rounds, it's 0.6088, in green out for the input 0 1023 0.

Accumulator: 21 bits, signed
  With 10-bit inputs, sums in any order stay from 0 to 1048064.

Source colors that the target can't show: none
