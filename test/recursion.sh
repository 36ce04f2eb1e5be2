#!/usr/bin/env bash
# Recursion among thousands of routines takes a few more sweeps, and not one for each routine. Each
# program is timed against a twin that has no recursion, so the machine's speed doesn't matter.
set -eu

# Prints a program of 13,000 routines. Routine r calls the three in $1, a list of awk expressions.
# Unless $2 is 1, its calls of itself and of earlier routines are left out.
program() {
  awk -v is_recursive="$2" '
    function below(limit) { seed = seed * 16807 % 2147483647; return seed % limit }
    function call(to) { print (to >= (is_recursive ? 0 : r + 1) && to < n ? "call r" to : "nop") }
    function calls(first, second, third) { call(first); call(second); call(third) }
    BEGIN {
      n = 13000; seed = 1
      print "routine main\ntop:\ncall r0\njump top"
      for (r = 0; r < n; r++) {
        print "routine r" r "\njz r0, out"
        calls('"$1"')
        print "out:\nret"
      }
    }'
}

# Prints the processor time that it takes to analyze that program.
milliseconds() {
  program "$@" | "$PROGRAM" assemble /dev/stdin -o image
  TIMEFORMAT=%3U
  { time "$PROGRAM" state image main --slots 64 --line-size 32 > out; } 2> seconds
  grep -q '0x00000  main' out && tr -d ., < seconds
}

# The programs take at most $1 times as long in all as their twins do.
expect_within() {
  local times=$1 recursive=0 plain=0
  for callees in "${@:2}"; do
    recursive=$((recursive + 10#$(milliseconds "$callees" 1)))
    plain=$((plain + 10#$(milliseconds "$callees" 0)))
  done

  echo "$recursive ms with recursion, and $plain ms without"
  test $recursive -le $((times * plain))
}

expect_within 12 'r + 1, below(n), below(n)'

# Calls that go back a little way or a long one, to a parent, to the top, or to shared routines.
expect_within 16 \
  'r + 1, r - below(50), r + below(50)' \
  'r - below(50), r + below(50), r + 1' \
  'r - below(500), r + below(500), r + 1' \
  '2 * r + 1, 2 * r + 2, below(n)' \
  '2 * r + 1, 2 * r + 2, int(r / 2)' \
  'r + 1, r - 1, 0' \
  'r + 1, below(100), below(100)'
