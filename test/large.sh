#!/bin/sh
# Runs the built program on the largest words, and measurements far longer than any real ones.
set -eu

cp "$(dirname "$0")"/../panels/*.txt .

"$PROGRAM" bt2020.txt bt709.txt --bits 4096 > out
grep -qx 'Gray: exact' out
grep -qx 'Accumulator: 8192 bits, signed' out

# Gives each coordinate another 3,000 digits. The white gets the same ones in every file.
lengthen() {
  awk -v seed="$2" '
    function digits(  text, count) {
      for (count = 0; count < 3000; count++) text = text int(rand() * 10)
      return text
    }
    /^#/ { next }
    { srand($1 == "white" ? 1 : seed + NR); print $1, $2 digits(), $3 digits() }
  ' "$1"
}

lengthen bt2020.txt 100 > source
lengthen bt709.txt 200 > target
"$PROGRAM" source target --bits 12 --input-bits 10 > out
grep -qx 'Gray: exact' out
grep -qx 'Accumulator: 22 bits, signed' out
