#!/bin/sh
# Tests the output and exit codes of the built program, $PROGRAM. It runs in an empty folder.
set -eu

# Runs a command, saves what it prints in the files out and err, and checks its exit code.
expect_exit() {
  expected_code=$1
  shift
  code=0
  "$@" > out 2> err || code=$?
  if [ "$code" != "$expected_code" ]; then
    echo "$*: expected exit code $expected_code, but got $code: $(cat err)"
    exit 1
  fi
}

expect_text() {
  grep -qF -- "$2" "$1" || { echo "expected '$2' in $1, but got: $(cat "$1")"; exit 1; }
}

expect_exit 0 "$PROGRAM" --help
expect_text out usage

# The radio link example, from its source to a layout without its heavy conflict.
cache="--slots 16 --line-size 16 --critical handle_frame"
expect_exit 0 "$PROGRAM" assemble "$(dirname "$0")/../examples/link.s" -o link.img
expect_exit 0 "$PROGRAM" analyze link.img $cache
expect_text out "Weighted possible misses: 452"
expect_text out "descramble and checksum evict each other"

expect_exit 0 "$PROGRAM" pad link.img $cache --allowance 128 -o padded.img
expect_text out "48  checksum"
expect_exit 0 "$PROGRAM" analyze padded.img $cache
expect_text out "Weighted possible misses: 82"
tail -n 4 out > left
cmp left - <<END
weight  conflict
    36  on_quote and checksum evict each other
    18  on_heartbeat and checksum evict each other
     9  main evicts tune
END

# Padding it again changes nothing.
expect_exit 0 "$PROGRAM" pad padded.img $cache --allowance 128 -o again.img
cmp padded.img again.img

# On its traffic, that layout misses 3.7 times a frame. The one that the traffic weighs misses 0.2.
cp "$(dirname "$0")/../examples/link.traffic" capture
expect_exit 0 "$PROGRAM" analyze padded.img $cache --traffic capture
expect_text out "Weighted possible misses: 1,109"
expect_exit 0 "$PROGRAM" pad link.img $cache --traffic capture --allowance 128 -o busy.img
expect_text out "weighted possible misses   4,084     64"
cat capture | expect_exit 0 "$PROGRAM" analyze busy.img $cache --traffic /dev/stdin
expect_text out "Critical path: handle_frame (301 runs replayed)"
expect_text out "Weighted possible misses: 64"
expect_text out "Misses in a run: median 0, 99th percentile 3, worst 12 (run 1)"

ln -s capture alias
expect_exit 1 "$PROGRAM" pad link.img $cache --traffic capture --allowance 128 -o alias
cmp capture "$(dirname "$0")/../examples/link.traffic"

expect_exit 0 "$PROGRAM" state link.img checksum --slots 16 --line-size 16
expect_text out "6  must    0x00060  descramble"

head -c 100 link.img > cut.img
expect_exit 1 "$PROGRAM" pad cut.img $cache --allowance 128 -o never.img
test ! -e never.img
expect_exit 2 "$PROGRAM" analyze missing.img $cache

# An image that's written to standard output is the same as one that's saved.
expect_exit 0 "$PROGRAM" pad link.img $cache --allowance 128 -o /dev/stdout
cmp out padded.img

# So it is for each command that writes one, by any name, to a file or a pipe. No report is lost.
expect_only_image() {
  "$PROGRAM" "$@" -o saved.img > report
  for name in /dev/stdout /dev/fd/1 linked; do
    "$PROGRAM" "$@" -o $name 2> err | cat > piped
    cmp piped saved.img
    cmp err report
  done

  for name in /dev/stdout /dev/fd/1 linked out; do
    expect_exit 0 "$PROGRAM" "$@" -o $name
    cmp out saved.img
    cmp err report
  done
}

ln -s /dev/stdout linked
expect_only_image assemble "$(dirname "$0")/../examples/link.s"
expect_only_image pad link.img $cache --allowance 128
expect_only_image pad link.img $cache --allowance 0
expect_only_image pad link.img $cache --allowance 128 --page 64
