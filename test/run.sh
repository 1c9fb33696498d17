#!/bin/sh
# Runs the built program, $PROGRAM, on real files. A limit on the size of files stands in for a
# full disk.
set -eu

# Runs a command, saves what it prints in the file out, and checks its exit code.
expect_exit() {
  expected_code=$1
  shift
  code=0
  "$@" > out 2>&1 || code=$?
  if [ "$code" != "$expected_code" ]; then
    echo "$*: expected exit code $expected_code, but got $code: $(cat out)"
    exit 1
  fi
}

# Runs the program so that the store can't grow by a single byte.
when_full() (
  trap '' XFSZ
  ulimit -f $(($(wc -c < store) / 512))
  "$PROGRAM" "$@"
)

head -c 3000000 /dev/urandom > video
expect_exit 0 "$PROGRAM" create store
cp store empty
expect_exit 0 "$PROGRAM" put store video < video
"$PROGRAM" get store video | cmp - video

cp store before
expect_exit 3 when_full put store another < video
grep -q '^refused' out
cmp store before

# The two commands share a store, and neither waits for the other's lock.
"$PROGRAM" get store video | "$PROGRAM" put store another > out

expect_exit 0 when_full delete store video
"$PROGRAM" get store another | cmp - video
expect_exit 0 when_full delete store another
expect_exit 1 "$PROGRAM" get store video
expect_exit 0 "$PROGRAM" check store
[ "$(wc -c < store)" = "$(wc -c < empty)" ]
