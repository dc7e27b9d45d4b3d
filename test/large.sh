#!/bin/sh
# Runs the built program on the largest words and files that it takes.
. "$(dirname "$0")"/lengthen.sh

# expect_exact_gray ACCUMULATOR_BITS ARGUMENT...
expect_exact_gray() {
  accumulator_bits=$1
  shift
  expect_exit 0 "$PROGRAM" "$@"
  expect_line out 'Gray: exact'
  expect_line out "Accumulator: $accumulator_bits bits, signed"
}

expect_exact_gray 8192 bt2020.txt bt709.txt --bits 4096

# One long coordinate makes for longer fractions than eight that share the room.
for coordinates in '[xy]$' 'red y'; do
  write_long_source bt2020.txt "$coordinates"
  write_long_target bt709.txt "$coordinates"
  expect_exact_gray 22 source target --bits 12 --input-bits 10
  expect_exact_gray 8192 source target --bits 4096
done
