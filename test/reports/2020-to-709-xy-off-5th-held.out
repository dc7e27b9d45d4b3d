The whites differ: kept
  Colors keep their coordinates. See --white for the other choices.
  That's the exact matrix, but coefficients are held.

Exact matrix, for linear light
                                     red in                         green in                          blue in
  red out       6546491050741/3942462679960       -231677705645/394246267996      -100523786147/1379861937986
  green out  -10900010763458/87516557451655  694018612455544/612615902161585   -1022977353143/122523180432317
  blue out    -1603462913824/88326518843825  -62196928471264/618285631906775  138362121885509/123657126381355

The same, to six places
                red in   green in    blue in
  red out     1.660508  -0.587647  -0.072851
  green out  -0.124548   1.132877  -0.008349
  blue out   -0.018154  -0.100596   1.118917

Integer matrix, in signed 12-bit words
             red in  green in  blue in
  red out      2047     -1204     -149
  green out    -255      2047      -17
  blue out      -37      -206     2047
  out = (row's sum of coefficient * in, plus 1024) >> 11
  Held at 2047 in place of 3401: red out, red in
  Held at 2047 in place of 2320: green out, green in
  Held at 2047 in place of 2291: blue out, blue in

Gray: the whites differ, and coefficients are held
  The rows add up to 694, 1775 and 1804, where 2048 stands for 1.
  With nothing held, they'd add up to 2048, 2048 and 2048.

Worst error: at most 677 output codes
  Before the shift rounds, it's 676.5, in red out for the input 1023 1023 0.

Accumulator: 22 bits, signed
  With 10-bit inputs, sums in any order stay from -1384119 to 2095105.

Source colors that the target can't show, along with mixes near them
  red      needs red 66.06% above full, green 12.46% below zero, blue 1.816% below zero
  green    needs red 58.77% below zero, green 13.29% above full, blue 10.06% below zero
  blue     needs red 7.286% below zero, green 0.835% below zero, blue 11.9% above full
  yellow   needs red 7.287% above full, green 0.833% above full, blue 11.88% below zero
  cyan     needs red 66.05% below zero, green 12.46% above full, blue 1.833% above full
  magenta  needs red 58.77% above full, green 13.29% below zero, blue 10.08% above full
  white    needs red 0.001028% above full, blue 0.01679% above full
  Clip each output to its range after the shift.
