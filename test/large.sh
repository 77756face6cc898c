#!/bin/sh
# Runs large inputs through the built program, $PROGRAM. Each takes about a second at most, and would
# take minutes if its work grew with the square of its size.
set -eu

mode=

expect_summary() {
  code=0
  timeout 50 "$PROGRAM" $mode help examples > out || code=$?
  summary=$(tail -n 1 out)
  if [ "$code" != 1 ] || [ "$summary" != "$1" ]; then
    echo "expected '$1' and exit code 1, but got '$summary' and $code"
    exit 1
  fi
}

# Long examples.
echo 'Usage: t [-v]... A... B... C end' > help
operands=$(seq 100000 | sed 's/$/ -v/' | tr '\n' ' ')
printf 't %s end\nt %s\n' "$operands" "$operands" > examples
expect_summary '2 examples: 1 ok, 1 failed'
grep -qx '  C = 100000' out
grep -qx '  expected: A, B, C or end' out

# Many examples.
seq 50000 | awk '{ print "t a b " $1 " end"; print "t -x" }' > examples
expect_summary '100,000 examples: 50,000 ok, 50,000 failed'

# Long examples for a bare OPTION, with options and without.
printf 'Usage: t OPTION... [FILE]...\n\n  -q\n  -v\n' > help
printf 't %s\nt %s\n' "$operands" "$(seq 100000 | tr '\n' ' ')" > examples
expect_summary '2 examples: 1 ok, 1 failed'
grep -qx '  -v (100000 times)' out
grep -qx '  expected: FILE, -q or -v' out

# An option with many values, which each line holds to its own list.
printf 'Usage: t [-f {a,b} [{a,b} ...]] get\n       t [-f F [F ...]] put\n\n  -f F [F ...]\n' > help
values=$(yes a | head -n 100000 | tr '\n' ' ')
printf 't put -f %s c\nt get -f %s c\nt -f %s\n' "$values" "$values" "$values" > examples
expect_summary '3 examples: 1 ok, 2 failed'
grep -qx "  stopped at word 100004: -f can't be c" out
grep -q 'ends too soon, among the values of -f$' out

# Many usage lines, and many options.
{
  echo 'Usage:'
  seq 300 | sed 's/.*/  t command& [options] X/'
  echo
  seq 300 | sed 's/.*/  --option-&-name/'
} > help
options=$(seq 300 | sed 's/.*/--option-&-/' | tr '\n' ' ')
printf 't %s command300 x\nt command300 %s --option-1- x\n' "$options" "$options" > examples
expect_summary '2 examples: 1 ok, 1 failed'
grep -q 'stopped at word 303' out

# Many requests for help on that screen.
seq 300 | sed 's/.*/t command& --help\nt command&x --help/' > examples
expect_summary '600 examples: 300 ok, 300 failed'

# Many commands before --help.
echo 'Usage: t (a | b | X)... end Y' > help
commands=$(yes 'a b' | head -n 50000 | tr '\n' ' ')
printf 't %s end --help\nt %s c end --help\n' "$commands" "$commands" > examples
expect_summary '2 examples: 1 ok, 1 failed'
grep -qx '  b (50000 times)' out

# A usage line with long words, and many of them.
{
  printf 'Usage: t %sgo ' "$(seq 20000 | sed 's/.*/c&|/' | tr -d '\n')"
  seq 20000 | sed 's/.*/[P&]/' | tr -d '\n'
  seq 3000 | sed 's/.*/ [[H]:P&]/' | tr -d '\n'
} > help
printf 't go a b\nt go -x\n' > examples
expect_summary '2 examples: 1 ok, 1 failed'
grep -qxF '  [H]:P1 = b' out

# A page with many blocks.
mode=--markdown
echo 'Usage: t A... end' > help
seq 50000 | awk '{ print "Text.\n```console\n$ t " $1 " end | xargs t\nt\n$ t\n```" }' > examples
expect_summary '150,000 examples: 50,000 ok, 50,000 failed, 50,000 skipped'

# Many blocks in list items, the last of which has many markers.
{
  seq 50000 | awk '{ print $1 ". ```sh\n   t a end\n   ```" }'
  yes - | head -n 500000 | tr '\n' ' '
  printf '```\nt\n'
} > examples
expect_summary '50,001 examples: 50,000 ok, 1 failed'

# Many commands on one joined line.
{ echo '```'; seq 100000 | sed 's/.*/t <a-&> end 2>log \&\&/'; echo t; } > examples
expect_summary '100,001 examples: 100,000 ok, 1 failed'
grep -qx 'FAIL examples:100002: t' out

# Long commands, and long words that are nearly placeholders or mentions.
{
  printf '```\nt \\\n'
  seq 100000 | sed 's/.*/  & >log \\/'
  echo
  for piece in '<t' 't>' 1 t; do
    printf 'ls t'
    yes "$piece" | head -n 500000 | tr -d '\n'
    echo
  done
} > examples
expect_summary '3 examples: 0 ok, 1 failed, 2 skipped'
grep -q 'stopped after word 100001' out
