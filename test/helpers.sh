# The setup and checks that the shell scripts share. Each script runs in an empty folder, with the
# built program's path in $PROGRAM.
set -eu

test_folder=$(dirname "$0")
cp "$test_folder"/../panels/*.txt .

# fail MESSAGE FILE
# Stops the script, and shows the file. A report's lines can be very long, so they're cut short.
fail() {
  printf '%s\n' "$1" >&2
  cut -c 1-200 "$2" >&2
  exit 1
}

# expect_exit CODE COMMAND...
# Runs the command, saves what it prints in the files out and err, and checks its exit code.
expect_exit() {
  expected_code=$1
  shift
  last_command=$*
  code=0
  "$@" > out 2> err || code=$?
  [ "$code" = "$expected_code" ] ||
    fail "$last_command: expected exit code $expected_code, but got $code:" err
}

# expect_line FILE PATTERN
# Checks that the pattern matches a whole line of the file.
expect_line() {
  grep -qx -- "$2" "$1" || fail "$last_command: expected the line '$2' in $1, but got:" "$1"
}

# expect_held COUNT
# Checks how many coefficients the last report says are held.
expect_held() {
  [ "$(grep -c '^  Held at ' out)" = "$1" ] ||
    fail "$last_command: expected $1 held coefficients, but got:" out
}
