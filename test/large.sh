#!/bin/sh
# Runs the built program on the largest words and files that it takes.
set -eu

. "$(dirname "$0")"/lengthen.sh
cp "$(dirname "$0")"/../panels/*.txt .

"$PROGRAM" bt2020.txt bt709.txt --bits 4096 > out
grep -qx 'Gray: exact' out
grep -qx 'Accumulator: 8192 bits, signed' out

# Checks a usual word and the largest, when these coordinates get this many more digits.
check_long() {
  lengthen bt2020.txt 100 "$1" "$2" > source
  lengthen bt709.txt 200 "$1" "$2" > target

  "$PROGRAM" source target --bits 12 --input-bits 10 > out
  grep -qx 'Gray: exact' out
  grep -qx 'Accumulator: 22 bits, signed' out

  "$PROGRAM" source target --bits 4096 > out
  grep -qx 'Gray: exact' out
  grep -qx 'Accumulator: 8192 bits, signed' out
}

check_long '[xy]$' 8180

# One long coordinate makes for longer fractions than eight that share the room.
check_long 'red y' 65440
