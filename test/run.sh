#!/bin/sh
# Tests the output and exit codes of the built program, $PROGRAM. It runs in an empty folder.
set -eu

# Runs a command, saves what it prints in the files out and err, and checks its exit code.
expect_exit() {
  expected_code=$1
  shift
  code=0
  "$@" > out 2> err || code=$?
  if [ "$code" != "$expected_code" ]; then
    echo "$*: expected exit code $expected_code, but got $code: $(cat err)"
    exit 1
  fi
}

expect_text() {
  grep -qF -- "$2" "$1" || { echo "expected '$2' in $1, but got: $(cat "$1")"; exit 1; }
}

echo 'Usage: copy [-r] <source>... <target>' > help
echo 'copy -r a b c' > good
echo 'copy a' > bad

expect_exit 0 "$PROGRAM" help good
expect_text out '<source> = a b'
expect_text out '<target> = c'

expect_exit 1 "$PROGRAM" help < bad
expect_text out '0 ok, 1 failed'

expect_exit 2 "$PROGRAM" missing good
expect_text err 'no such file or folder'

# The tool can read its own help screen.
"$PROGRAM" --help > own
echo 'usage-check help.txt examples.txt' > examples
expect_exit 0 "$PROGRAM" own examples
expect_text out 'EXAMPLES = examples.txt'

# Pages.
printf '```sh\nls | copy a b > log\n```\n' > page.md
expect_exit 0 "$PROGRAM" --markdown help page.md - < page.md
expect_text out 'ok page.md:2: copy a b > log'
expect_text out 'ok -:2: copy a b > log'
