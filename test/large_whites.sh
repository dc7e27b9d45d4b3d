#!/bin/sh
# Runs adapt and fit on the largest words and files that the built program takes.
set -eu

. "$(dirname "$0")"/lengthen.sh
cp "$(dirname "$0")"/../panels/*.txt .

# Adapting multiplies the whites together, so a long white is its slowest input.
lengthen dci-p3.txt 100 'white x' 65440 > source
lengthen bt709.txt 200 'white y' 65440 > target

"$PROGRAM" source target --bits 4096 --white adapt > out
grep -qx 'The whites differ: adapted' out
grep -qx 'Gray: exact' out

"$PROGRAM" source target --bits 4096 --white fit > out
grep -qx 'The whites differ: fitted' out
grep -q '^  The integer matrix puts white at x 0\.314[0-9]*, y 0\.351000\.$' out
