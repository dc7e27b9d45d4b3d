#!/bin/sh
# Runs the largest shift on the largest words and files that the built program takes.
. "$(dirname "$0")"/lengthen.sh

write_long_source dci-p3.txt 'red y'
write_long_target bt709.txt 'red y'

# At this shift, the word stops just short of 1/2, so the three entries near 1 are held.
expect_exit 0 "$PROGRAM" source target --bits 4096 --shift 4096
expect_line out '.*) >> 4096'
expect_held 3

expect_exit 0 "$PROGRAM" source target --bits 4096 --shift 4096 --white fit
expect_line out 'The whites differ: fitted'
expect_held 3

expect_exit 1 "$PROGRAM" source target --bits 4096 --shift 4096 --white adapt
expect_line err '.*need 4098 bits, and holding them to 4096 would change gray'

# Held, each row is 1 short of 2^4095, which changes no gray of 4094 bits but does one of 4095.
expect_exit 0 "$PROGRAM" target target --bits 4096 --shift 4095 --input-bits 4094
expect_line out 'Gray: exact for 4094-bit inputs'

expect_exit 1 "$PROGRAM" target target --bits 4096 --shift 4095 --input-bits 4095
expect_line err '.*need 4097 bits, and holding them to 4096 would change gray'
