#!/bin/sh
# Runs the built program, $PROGRAM, on stores of up to a gigabyte, and compares its times. It needs
# an empty folder, 2.5 GB of disk and a quiet machine.
set -eu

zeros() { head -c "$1" /dev/zero; }

# Runs an edit on a copy of the store, with this many bytes as input, and prints its milliseconds.
time_edit() {
  zeros "$1" > input
  shift
  cp original store
  sync
  start=$(date +%s%3N)
  "$PROGRAM" "$@" < input > out
  echo $(($(date +%s%3N) - start))
}

new_store() {
  rm -f original store
  "$PROGRAM" create original > out
}

# A video that's compressed evicts just the first icons.
new_store
for n in 1 2; do zeros 30000000 | "$PROGRAM" put original "media/$n" > out; done
for i in $(seq 0 4999); do
  zeros 500 | "$PROGRAM" put original "icon/$(printf %04d $((i * 137 % 5000)))" > out
done
for i in $(seq 0 999); do
  zeros 60000 | "$PROGRAM" put original "photo/$(printf %03d $((i * 137 % 1000)))" > out
done
zeros 100000000 | "$PROGRAM" put original video > out
seq -f 'evicted icon/%04g 500' 0 1934 > expected
for last in media/ icon/; do
  time_edit 2000000 put --limit 0 --evict icon/ --evict "$last" store video > taken
  grep '^evicted ' out | cmp - expected
done

# A few evictions take at most ten times the plain put.
new_store
seq -f "put cache/%04g $(printf %0500d 0)" 0 1999 | "$PROGRAM" batch original > out
zeros 1000000000 | "$PROGRAM" put original video/1 > out
usual=$(time_edit 150000 put store video/1)
taken=$(time_edit 150000 put --limit 0 --evict cache/ store video/1)
echo "evicting: $taken ms, against $usual"
[ "$(grep -c '^evicted ' out)" = 161 ]
[ "$taken" -le $((10 * usual)) ]

# Another record's damaged branch at most triples the time of a deletion or a swap.
new_store
for name in a b c d; do zeros 200000000 | "$PROGRAM" put original "media/video-$name.mp4" > out; done
"$PROGRAM" put original zz hello > out
usual_deletion=$(time_edit 0 delete store media/video-a.mp4)
usual_swap=$(time_edit 4096 put --limit 0 store media/video-a.mp4)
printf damage | dd of=original bs=1 seek=$((180212 * 4096 + 100)) conv=notrunc 2> out
deletion=$(time_edit 0 delete store media/video-a.mp4)
swap=$(time_edit 4096 put --limit 0 store media/video-a.mp4)
echo "deleting: $deletion ms, against $usual_deletion; swapping: $swap ms, against $usual_swap"
[ "$deletion" -le $((3 * usual_deletion)) ]
[ "$swap" -le $((3 * usual_swap)) ]
