The whites differ: adapted
  The source's white becomes the target's, by the Bradford transform.
  That's the exact matrix, but coefficients are held.

Exact matrix, for linear light
                                                                                    red in                                                                             green in                                                                         blue in
  red out    86094702152737592859105956673036161101/86093807227162718445877425998232735000            -411754792746209023337720174555363/25828142168148815533763227799469820500        204681600405550078255025333610761/36897345954498307905376039713528315000
  green out  59900861246208100620859736406831464/66890215160551624072163364602857836253125  40133947021562912657353394374583207914411/40134129096330974443298018761714701751875  104381608081472203037050921178384704/28667235068807838888070013401224786965625
  blue out    -9035145624137115279559710384724016/2700371231174036022003888437829646726875        -23350345021092326758752343317241984/1620222738704421613202333062697788036125   60911710907399142398430810182982560621/60910629274602316285801994838262708125

The same, to six places
                red in   green in   blue in
  red out     1.000010  -0.000016  0.000006
  green out   0.000001   0.999995  0.000004
  blue out   -0.000003  -0.000014  1.000018

Integer matrix, in signed 12-bit words
             red in  green in  blue in
  red out      2047         0        0
  green out       0      2047        0
  blue out        0         0     2047
  out = (row's sum of coefficient * in, plus 1024) >> 11
  Held at 2047 in place of 2048: red out, red in
  Held at 2047 in place of 2048: green out, green in
  Held at 2047 in place of 2048: blue out, blue in

Gray: exact for 10-bit inputs
  The rows add up to 2047, 2047 and 2047, where 2048 stands for 1.

Worst error: at most 1.018 output codes
  Before the shift rounds, it's 0.5177, in blue out for the input 0 0 1023.

Accumulator: 22 bits, signed
  With 10-bit inputs, sums in any order stay from 0 to 2095105.

Source colors that the target can't show, along with mixes near them
  red      needs red 0.00104% above full, blue 0.0003346% below zero
  green    needs red 0.001595% below zero, blue 0.001442% below zero
  blue     needs blue 0.001776% above full
  yellow   needs blue 0.001776% below zero
  cyan     needs red 0.00104% below zero, blue 0.0003346% above full
  magenta  needs red 0.001595% above full, blue 0.001442% above full
  Clip each output to its range after the shift.
