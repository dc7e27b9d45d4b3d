#!/bin/sh
# Runs the largest shift on the largest words and files that the built program takes.
set -eu

. "$(dirname "$0")"/lengthen.sh
cp "$(dirname "$0")"/../panels/*.txt .

lengthen dci-p3.txt 100 'red y' 65440 > source
lengthen bt709.txt 200 'red y' 65440 > target

# At this shift, the word stops just short of 1/2, so the three entries near 1 are held.
"$PROGRAM" source target --bits 4096 --shift 4096 > out
grep -q ') >> 4096$' out
[ "$(grep -c '^  Held at ' out)" = 3 ]

"$PROGRAM" source target --bits 4096 --shift 4096 --white fit > out
grep -qx 'The whites differ: fitted' out
[ "$(grep -c '^  Held at ' out)" = 3 ]

code=0
"$PROGRAM" source target --bits 4096 --shift 4096 --white adapt > out 2> err || code=$?
[ "$code" = 1 ]
grep -q 'need 4098 bits, and holding them to 4096 would change gray$' err

# Held, each row is 1 short of 2^4095, which changes no gray of 4094 bits but does one of 4095.
"$PROGRAM" target target --bits 4096 --shift 4095 --input-bits 4094 > out
grep -qx 'Gray: exact for 4094-bit inputs' out

code=0
"$PROGRAM" target target --bits 4096 --shift 4095 --input-bits 4095 > out 2> err || code=$?
[ "$code" = 1 ]
grep -q 'need 4097 bits, and holding them to 4096 would change gray$' err
