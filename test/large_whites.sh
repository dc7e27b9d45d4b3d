#!/bin/sh
# Runs adapt and fit on the largest words and files that the built program takes.
. "$(dirname "$0")"/lengthen.sh

# Adapting multiplies the whites together, so a long white is its slowest input.
write_long_source dci-p3.txt 'white x'
write_long_target bt709.txt 'white y'

expect_exit 0 "$PROGRAM" source target --bits 4096 --white adapt
expect_line out 'The whites differ: adapted'
expect_line out 'Gray: exact'

expect_exit 0 "$PROGRAM" source target --bits 4096 --white fit
expect_line out 'The whites differ: fitted'
expect_line out '  The integer matrix puts white at x 0\.314[0-9]*, y 0\.351000\.'
