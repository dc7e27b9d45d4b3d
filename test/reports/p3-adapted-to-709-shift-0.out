The whites differ: adapted
  The source's white becomes the target's, by the Bradford transform.

Exact matrix, for linear light
                                                                                         red in                                                                               green in                                                                               blue in
  red out       201346825166027259627671693894981178597/173947275466331295752642830767779605760      -539105669314622239474985546378174801093/3478945509326625915052856615355592115200       -8885324679297038025591716165856655647/3478945509326625915052856615355592115200
  green out  -801209276141025840182014333164467690019/19306214341066760042988134138296589459200  403719168622413535863278629273901724519029/386124286821335200859762682765931789184000  -1570696278257818199875659844680581534649/386124286821335200859762682765931789184000
  blue out          -173285296545234086716843104067967169/9600272717704821450354245648587987840       -87507250270008512394050163866846827909/1113631635253759288241092495236206589440     1221239979923014954694296459174937608953/1113631635253759288241092495236206589440

The same, to six places
                red in   green in    blue in
  red out     1.157516  -0.154962  -0.002554
  green out  -0.041500   1.045568  -0.004068
  blue out   -0.018050  -0.078578   1.096628

Integer matrix, in signed 12-bit words
             red in  green in  blue in
  red out         1         0        0
  green out       0         1        0
  blue out        0         0        1
  out = (row's sum of coefficient * in, plus 0) >> 0

Gray: exact
  Every row adds up to 1, so equal inputs come out unchanged.

Worst error: at most 161.2 output codes
  Before the shift rounds, it's 161.2, in red out for the input 1023 0 0.

Accumulator: 11 bits, signed
  With 10-bit inputs, sums in any order stay from 0 to 1023.

Source colors that the target can't show, along with mixes near them
  red      needs red 15.76% above full, green 4.151% below zero, blue 1.806% below zero
  green    needs red 15.5% below zero, green 4.557% above full, blue 7.858% below zero
  blue     needs red 0.2555% below zero, green 0.4068% below zero, blue 9.663% above full
  yellow   needs red 0.2555% above full, green 0.4068% above full, blue 9.663% below zero
  cyan     needs red 15.76% below zero, green 4.151% above full, blue 1.806% above full
  magenta  needs red 15.5% above full, green 4.557% below zero, blue 7.858% above full
  Clip each output to its range after the shift.
