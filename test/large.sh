#!/bin/sh
# Runs the built program on the largest words and files that it takes.
set -eu

cp "$(dirname "$0")"/../panels/*.txt .

"$PROGRAM" bt2020.txt bt709.txt --bits 4096 > out
grep -qx 'Gray: exact' out
grep -qx 'Accumulator: 8192 bits, signed' out

# Prints a panel in just 65536 bytes, by sharing out more digits among the coordinates that match a
# pattern. The white gets the same ones in every file.
lengthen() {
  awk -v seed="$2" -v pattern="$3" -v count="$4" '
    function digits(name,  text, at) {
      if (name !~ pattern) return ""
      for (at = 0; at < count; at++) text = text int(rand() * 10)
      return text
    }
    /^#/ { next }
    { srand($1 == "white" ? 1 : seed + NR); print $1, $2 digits($1 " x"), $3 digits($1 " y") }
  ' "$1" > lengthened
  [ "$(wc -c < lengthened)" -le 65536 ]
  { cat lengthened; yes ''; } | head -c 65536
}

# Checks a usual word and the largest, when these coordinates get this many more digits.
check_long() {
  lengthen bt2020.txt 100 "$1" "$2" > source
  lengthen bt709.txt 200 "$1" "$2" > target

  "$PROGRAM" source target --bits 12 --input-bits 10 > out
  grep -qx 'Gray: exact' out
  grep -qx 'Accumulator: 22 bits, signed' out

  "$PROGRAM" source target --bits 4096 > out
  grep -qx 'Gray: exact' out
  grep -qx 'Accumulator: 8192 bits, signed' out
}

check_long '[xy]$' 8180

# One long coordinate makes for longer fractions than eight that share the room.
check_long 'red y' 65440

# Whites that differ. Adapting multiplies them together, so a long white is its slowest input.
lengthen dci-p3.txt 100 'white x' 65440 > source
lengthen bt709.txt 200 'white y' 65440 > target

"$PROGRAM" source target --bits 4096 --white adapt > out
grep -qx 'The whites differ: adapted' out
grep -qx 'Gray: exact' out

"$PROGRAM" source target --bits 4096 --white fit > out
grep -qx 'The whites differ: fitted' out
grep -q '^  The integer matrix puts white at x 0\.314[0-9]*, y 0\.351000\.$' out
