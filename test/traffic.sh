#!/bin/sh
# Replays a million fetches through a nearly full memory, and the most fetches that --steps allows.
set -eu

# 960 routines of 64 words call each other as a binary tree. The traffic says which calls are made.
awk 'BEGIN {
  print "routine main\nnext:\ncall r1\njump next"
  for (r = 1; r <= 960; r++) {
    print "routine r" r
    for (child = 2 * r; child <= 2 * r + 1; child++) {
      print "in r1, 0\njz r1, past" child
      print child <= 960 ? "call r" child : "nop"
      print "past" child ":"
    }
    print "set r3, 2\nagain:"
    for (i = 0; i < 54; i++) print "addi r0, 1"
    print "subi r3, 1\njnz r3, again\nret"
  }
}' | "$PROGRAM" assemble /dev/stdin -o tree.img

awk 'BEGIN {
  seed = 1
  for (i = 0; i < 20000; i++) { seed = seed * 16807 % 2147483647; print 0, seed % 5 }
}' > capture

misses() { sed -n 's/^Weighted possible misses: //p' | tr -d ,; }

# Pads the tree for the cache in $1, and checks that the report has analyze's two counts.
pad_tree() {
  question="$1 --critical r1 --traffic capture --steps 1000000"
  "$PROGRAM" pad tree.img $question --allowance 16384 -o padded.img > report
  grep -q '^Replayed 1,000,000 fetches, until --steps ran out.$' report
  before=$("$PROGRAM" analyze tree.img $question | misses)
  after=$("$PROGRAM" analyze padded.img $question | misses)
  tr -d , < report | grep -q "^weighted possible misses  *$before  *$after$"
}

pad_tree "--slots 512 --line-size 64"
test "$after" -lt "$before"

# This cache only holds four of the routines, so the search uses all its tries and keeps no move.
pad_tree "--slots 64 --line-size 16"
grep -q 'ran out of tries' report
cmp tree.img padded.img

# With one slot of one word, every fetch misses, and every third one is a whole run.
printf 'routine main\ntop:\ncall f\njump top\nroutine f\nret\n' > loop.s
"$PROGRAM" assemble loop.s -o loop.img
question="--slots 1 --line-size 4 --critical f --traffic capture"
"$PROGRAM" analyze loop.img $question > analysis
grep -q '^Replayed 10,000,000 fetches, until --steps ran out.$' analysis
"$PROGRAM" analyze loop.img $question --steps 100000000 > analysis
grep -q '^Critical path: f (33,333,333 runs replayed)$' analysis
test "$(misses < analysis)" = 33333333

# Lark's stack has no limit, so a recursion that never ends is one long run.
printf 'routine main\ncall main\nret\n' | "$PROGRAM" assemble /dev/stdin -o deep.img
"$PROGRAM" analyze deep.img --slots 1 --line-size 4 --traffic capture --steps 100000000 > analysis
grep -q '^Critical path: main (1 run replayed)$' analysis
