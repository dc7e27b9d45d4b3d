#!/bin/sh
# Tests the output and exit codes of the built program.
. "$(dirname "$0")"/helpers.sh

cp "$test_folder"/reports/2020-to-709.out .

expect_exit 0 "$PROGRAM" bt2020.txt bt709.txt --bits 12 --input-bits 10
diff 2020-to-709.out out

# A panel may come from a pipe.
cat bt709.txt | expect_exit 0 "$PROGRAM" bt2020.txt /dev/stdin --bits 12 --input-bits 10
diff 2020-to-709.out out

expect_too_large() {
  expect_exit 2 timeout 20 "$PROGRAM" bt2020.txt "$1" --bits 12
  echo "keepgray: $1: the file is larger than 65536 bytes" | diff - err
  diff /dev/null out
}

# Prints BT.709, and then blank lines up to this many bytes.
padded_panel() {
  { cat bt709.txt; yes ''; } | head -c "$1"
}

# A pipe may have 65536 bytes, and no more.
padded_panel 65536 | expect_exit 0 "$PROGRAM" bt2020.txt /dev/stdin --bits 12 --input-bits 10
diff 2020-to-709.out out
padded_panel 65537 | expect_too_large /dev/stdin

# One byte too many is refused at once, though the pipe is still open here.
mkfifo pipe
exec 3<> pipe
padded_panel 65537 >&3 &
expect_too_large pipe
exec 3>&-
wait

# So is input that never ends.
cat /dev/zero | expect_too_large /dev/stdin
yes '# a comment' | expect_too_large /dev/stdin
expect_too_large /dev/zero

expect_exit 2 "$PROGRAM" bt709.txt missing --bits 12
expect_line err '.*no such file or folder.*'

# A report that can't be written isn't a success.
if [ -w /dev/full ]; then
  expect_exit 3 sh -c '"$PROGRAM" bt2020.txt bt709.txt --bits 12 > /dev/full'
  expect_line err '.*the output is incomplete.*'
fi

expect_exit 0 "$PROGRAM" --help
expect_line out '.*usage.*'
expect_line out '  --bits N .*(1 to 4096).*'
expect_line out '  --input-bits N .*(1 to 4096).*'
expect_line out '  --shift N .*(0 to 4096).*'
expect_line out '  --white CHOICE .*(one of keep, adapt, fit) (keep by default).*'
