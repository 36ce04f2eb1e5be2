#!/bin/sh
# Runs each command on an image that fills Lark's memory, and pads one that nearly does.
set -eu

# Prints a program of $1 routines of 64 words. They call each other as a binary tree, and each has
# a loop with a branch in it.
program() {
  awk -v count="$1" 'BEGIN {
    for (r = 1; r <= count; r++) {
      print "routine", r == 1 ? "main" : "r" r
      print "top:"
      for (child = 2 * r; child <= 2 * r + 1; child++) print child <= count ? "call r" child : "nop"
      if (r % 7 != 0) print "nop"; else print "jnz r1, top"
      print "again:\njz r2, skip"
      for (i = 0; i < 29; i++) print "addi r0, 1"
      print "skip:"
      for (i = 0; i < 29; i++) print "out r0, 0"
      print "jnz r3, again\nret"
    }
  }'
}

misses() { sed -n 's/^Weighted possible misses: //p' | tr -d ,; }

cache="--slots 256 --line-size 64"

program 1024 > full.s
"$PROGRAM" assemble full.s -o full.img
"$PROGRAM" analyze full.img $cache --listing > listing
test "$(grep -c '^0x' listing)" = 65536
"$PROGRAM" state full.img 0x3fffc $cache | grep -q 'must    0x3ffc0  r1024'
"$PROGRAM" pad full.img $cache --allowance 4096 -o same.img | grep -q 'no room'
cmp full.img same.img

# One word in a line is the most work for the analysis.
"$PROGRAM" analyze full.img --slots 1024 --line-size 4 | grep -q '^total'

program 1000 > large.s
"$PROGRAM" assemble large.s -o large.img
"$PROGRAM" pad large.img $cache --allowance 4096 --tries 20 -o padded.img > report
before=$("$PROGRAM" analyze large.img $cache | misses)
after=$("$PROGRAM" analyze padded.img $cache | misses)
test "$after" -lt "$before"
test $(($(wc -c < padded.img) - $(wc -c < large.img))) -le 4096

# A flow is checked against its image on every run, which has to stay quick for the largest table.
awk 'BEGIN {
  printf "table all"
  for (r = 0; r < 65534; r++) printf " r%d", r
  print "\nroutine main\ndispatch r0, all\nhalt"
  for (r = 0; r < 65534; r++) print "routine r" r "\nret"
}' > table.s
"$PROGRAM" assemble table.s -o table.img
"$PROGRAM" state table.img r65533 $cache | grep -q 'must    0x00000  main'
