The whites differ: fitted
  Colors keep their coordinates, at 0.903738 times the brightness.
  The integer matrix puts white at x 0.312710, y 0.329008.

Exact matrix, for linear light
                                        red in                                green in                              blue in
  red out                6836492257/7806136305                38742250969/281020906980             -3835065241/281020906980
  green out  364199958652417/11699446787118750     40312976636382401/46797787148475000    229811825242377/15599262382825000
  blue out   189667069645687/36237258250301185  109882472881671877/3913623891032527980  20907628375065253/32887595722962420

The same, to six places
               red in  green in    blue in
  red out    0.875784  0.137863  -0.013647
  green out  0.031130  0.861429   0.014732
  blue out   0.005234  0.028077   0.635730

Integer matrix, in signed 12-bit words
             red in  green in  blue in
  red out      1794       282      -28
  green out      64      1764       30
  blue out       11        57     1302
  out = (row's sum of coefficient * in, plus 1024) >> 11

Gray: the whites differ
  The rows add up to 2048, 1858 and 1370, where 2048 stands for 1.
  Each is the nearest sum to the source's white.

Worst error: at most 0.7506 output codes
  Before the shift rounds, it's 0.2506, in blue out for the input 0 1023 0.

Accumulator: 23 bits, signed
  With 10-bit inputs, sums in any order stay from -28644 to 2124772.

Source colors that the target can't show, along with mixes near them
  blue    needs red 1.365% below zero
  yellow  needs red 1.365% above full
  Clip each output to its range after the shift.
