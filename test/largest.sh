#!/bin/sh
# Runs each command on an image that fills Lark's memory, and pads one that nearly does.
set -eu

# Prints a program of $1 routines of 64 words. They call each other as a binary tree, and each has
# a loop with a branch in it.
program() {
  awk -v count="$1" 'BEGIN {
    for (r = 1; r <= count; r++) {
      print "routine", r == 1 ? "main" : "r" r
      print "top:"
      for (child = 2 * r; child <= 2 * r + 1; child++) print child <= count ? "call r" child : "nop"
      if (r % 7 != 0) print "nop"; else print "jnz r1, top"
      print "again:\njz r2, skip"
      for (i = 0; i < 29; i++) print "addi r0, 1"
      print "skip:"
      for (i = 0; i < 29; i++) print "out r0, 0"
      print "jnz r3, again\nret"
    }
  }'
}

misses() { sed -n 's/^Weighted possible misses: //p' | tr -d ,; }

cache="--slots 256 --line-size 64"

program 1024 > full.s
"$PROGRAM" assemble full.s -o full.img
"$PROGRAM" analyze full.img $cache --listing > listing
test "$(grep -c '^0x' listing)" = 65536
"$PROGRAM" state full.img 0x3fffc $cache | grep -q 'must    0x3ffc0  r1024'
"$PROGRAM" pad full.img $cache --allowance 4096 -o same.img | grep -q 'no room'
cmp full.img same.img

# One word in a line is the most work for the analysis.
"$PROGRAM" analyze full.img --slots 1024 --line-size 4 | grep -q '^total'

program 1000 > large.s
"$PROGRAM" assemble large.s -o large.img
"$PROGRAM" pad large.img $cache --allowance 4096 --tries 20 -o padded.img > report
before=$("$PROGRAM" analyze large.img $cache | misses)
after=$("$PROGRAM" analyze padded.img $cache | misses)
test "$after" -lt "$before"
test $(($(wc -c < padded.img) - $(wc -c < large.img))) -le 4096

# The largest page is all of memory. A full image needs no fill, and any other ends up as large.
"$PROGRAM" pad full.img $cache --allowance 0 --page 262144 -o same.img > report
grep -q '^Filled 0 bytes to make 1 page.$' report
cmp full.img same.img
"$PROGRAM" pad large.img $cache --allowance 6144 --tries 4 -o moved.img > report
"$PROGRAM" pad large.img $cache --allowance 6144 --tries 4 --page 262144 -o paged.img > report
grep -q '^bytes of padding  *0  *6,144$' report
"$PROGRAM" analyze moved.img $cache --listing > listing
"$PROGRAM" analyze paged.img $cache --listing | cmp listing -

# A fill that can't fit is refused in a second or so. This search would take many minutes.
code=0
timeout 30 "$PROGRAM" pad large.img --slots 64 --line-size 16 --allowance 4096 --page 8192 \
  --tries 10000 -o never.img 2> error || code=$?
test $code = 1
test ! -e never.img
grep -qx 'icache: filling the last page would make 6144 bytes of padding, over the allowance' error

printf 'routine main\nhalt\n' | "$PROGRAM" assemble /dev/stdin -o least.img
"$PROGRAM" pad least.img $cache --allowance 262140 --page 262144 -o paged.img > report
grep -q '^Filled 262,140 bytes to make 1 page.$' report
test $(($(wc -c < paged.img) - $(wc -c < least.img))) = 262140

# r7 loops, so a quarter of the program is between the runs of r120. That code would take every
# slot of the cache above, whatever the gaps.
question="--slots 512 --line-size 64 --critical r120"
"$PROGRAM" pad large.img $question --allowance 4096 -o padded.img > report
"$PROGRAM" analyze padded.img $question > analysis
grep -q 'r120 (10 runs)' analysis
before=$("$PROGRAM" analyze large.img $question | misses)
after=$(misses < analysis)
test "$after" -lt "$before"
tr -d , < report | grep -q "^weighted possible misses  *$before  *$after$"

# A flow is checked against its image on every run, which has to stay quick for the largest table.
awk 'BEGIN {
  printf "table all"
  for (r = 0; r < 65534; r++) printf " r%d", r
  print "\nroutine main\ndispatch r0, all\nhalt"
  for (r = 0; r < 65534; r++) print "routine r" r "\nret"
}' > table.s
"$PROGRAM" assemble table.s -o table.img
"$PROGRAM" state table.img r65533 $cache | grep -q 'must    0x00000  main'

# In a loop, all of that table is between the runs of any one entry.
sed 's/^dispatch/top:\ndispatch/; s/^halt/jump top/' table.s > looped.s
"$PROGRAM" assemble looped.s -o looped.img
"$PROGRAM" analyze looped.img $cache --critical r65533 > analysis
test "$(misses < analysis)" = 10
grep -q '9  r4078 evicts r65533' analysis
