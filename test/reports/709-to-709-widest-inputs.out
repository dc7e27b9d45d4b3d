Exact matrix, for linear light
             red in  green in  blue in
  red out         1         0        0
  green out       0         1        0
  blue out        0         0        1

The same, to six places
               red in  green in   blue in
  red out    1.000000  0.000000  0.000000
  green out  0.000000  1.000000  0.000000
  blue out   0.000000  0.000000  1.000000

Integer matrix, in signed 2-bit words
             red in  green in  blue in
  red out         1         0        0
  green out       0         1        0
  blue out        0         0        1
  out = (row's sum of coefficient * in, plus 0) >> 0

Gray: exact
  Every row adds up to 1, so equal inputs come out unchanged.

Worst error: at most 0 output codes
  The coefficients are exact, and add nothing to it.

Accumulator: 4097 bits, signed
  With 4096-bit inputs, sums in any order stay from 0 to 1044388881413152506691752710716624382579964249047383780384233483283953907971557456848826811934997558340890106714439262837987573438185793607263236087851365277945956976543709998340361590134383718314428070011855946226376318839397712745672334684344586617496807908705803704071284048740118609114467977783598029006686938976881787785946905630190260940599579453432823469303026696443059025015972399867714215541693835559885291486318237914434496734087811872639496475100189041349008417061675093668333850551032972088269550769983616369411933015213796825837188091833656751221318492846368125550225998300412344784862595674492194617023806505913245610825731835380087608622102834270197698202313169017678006675195485079921636419370285375124784014907159135459982790513399611551794271106831134090584272884279791554849782954323534517065223269061394905987693002122963395687782878948440616007412945674919823050571642377154816321380631045902916136926708342856440730447899971901781465763473223850267253059899795996090799469201774624817718449867455659250178329070473119433165550807568221846571746373296884912819520317457002440926616910874148385078411929804522981857338977648103126085903001302413467189726673216491511131602920781738033436090243804708340403154190335.

Source colors that the target can't show: none
