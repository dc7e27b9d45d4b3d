#!/bin/sh
# Tests the output and exit codes of the built program, $PROGRAM. It runs in an empty folder.
set -eu

# Runs a command, saves what it prints in the files out and err, and checks its exit code.
expect_exit() {
  expected_code=$1
  shift
  code=0
  "$@" > out 2> err || code=$?
  if [ "$code" != "$expected_code" ]; then
    echo "$*: expected exit code $expected_code, but got $code: $(cat err)"
    exit 1
  fi
}

expect_text() {
  grep -qF -- "$2" "$1" || { echo "expected '$2' in $1, but got: $(cat "$1")"; exit 1; }
}

cp "$(dirname "$0")"/../panels/*.txt "$(dirname "$0")"/reports/2020-to-709.out .

expect_exit 0 "$PROGRAM" bt2020.txt bt709.txt --bits 12 --input-bits 10
diff 2020-to-709.out out

# A panel may come from a pipe.
cat bt709.txt | expect_exit 0 "$PROGRAM" bt2020.txt /dev/stdin --bits 12 --input-bits 10
diff 2020-to-709.out out

expect_too_large() {
  expect_exit 2 timeout 20 "$PROGRAM" bt2020.txt "$1" --bits 12
  echo "keepgray: $1: the file is larger than 65536 bytes" | diff - err
  diff /dev/null out
}

# Prints BT.709, and then blank lines up to this many bytes.
padded_panel() {
  { cat bt709.txt; yes ''; } | head -c "$1"
}

# A pipe may have 65536 bytes, and no more.
padded_panel 65536 | expect_exit 0 "$PROGRAM" bt2020.txt /dev/stdin --bits 12 --input-bits 10
diff 2020-to-709.out out
padded_panel 65537 | expect_too_large /dev/stdin

# One byte too many is refused at once, though the pipe is still open here.
mkfifo pipe
exec 3<> pipe
padded_panel 65537 >&3 &
expect_too_large pipe
exec 3>&-
wait

# So is input that never ends.
cat /dev/zero | expect_too_large /dev/stdin
yes '# a comment' | expect_too_large /dev/stdin
expect_too_large /dev/zero

expect_exit 2 "$PROGRAM" bt709.txt missing --bits 12
expect_text err 'no such file or folder'

# A report that can't be written isn't a success.
if [ -w /dev/full ]; then
  expect_exit 3 sh -c '"$PROGRAM" bt2020.txt bt709.txt --bits 12 > /dev/full'
  expect_text err 'the output is incomplete'
fi

expect_exit 0 "$PROGRAM" --help
expect_text out usage
grep -q -- '^  --bits N .*(1 to 4096)' out
grep -q -- '^  --input-bits N .*(1 to 4096)' out
grep -q -- '^  --shift N .*(0 to 4096)' out
grep -q -- '^  --white CHOICE .*(one of keep, adapt, fit) (keep by default)' out
