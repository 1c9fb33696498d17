#!/bin/sh
# Runs the built program, $PROGRAM, on a large store, and kills it for real.
set -eu

messages() { awk -v text="$1" 'BEGIN { for (i = 0; i < 200000; i++) printf "put chat/%07d %s\n", (i * 7919) % 1000003, text }'; }

# Prints how many different sizes the messages have, which is 1 unless a batch was half made.
count_sizes() { "$PROGRAM" list store chat/ | cut -d' ' -f2 | sort -u | wc -l; }

# Runs the program so that the store can't grow by a single byte.
when_full() (
  trap '' XFSZ
  ulimit -f $(($(wc -c < store) / 512))
  "$PROGRAM" "$@"
)

# Kills a command after some seconds, unless it has finished, and recovers on a full disk.
kill_after() {
  delay=$1
  shift
  code=0
  timeout -s KILL "$delay" "$PROGRAM" "$@" > out || code=$?
  [ "$code" = 0 ] || [ "$code" = 137 ]
  when_full recover store > out
  "$PROGRAM" check store > out
}

messages "How far?" > short
messages "I dey road, make you wait small. Traffic too plenty for Third Mainland." > long
head -c 50000000 /dev/urandom > video

"$PROGRAM" create store > out
"$PROGRAM" batch store short > out

# One large value takes the place of tens of thousands of messages, from the front. This comes
# first, since how full the pages are later depends on where the kills land.
head -c 1800000 video > clip
cp store packed
"$PROGRAM" list store > listed
for delay in 0.3 0.6 0.9 1.2 1.5; do
  kill_after "$delay" put --evict chat/ --limit 0 store a-clip < clip
  "$PROGRAM" list store chat/ > left
  tail -n "$(wc -l < left)" listed | cmp - left
  if [ -n "$("$PROGRAM" list store a-clip)" ]; then "$PROGRAM" get store a-clip | cmp - clip; fi
  cp packed store
done

when_full put --evict chat/ store a-clip < clip > out
sed -n 's/^evicted //p' out > evicted
[ "$(wc -l < evicted)" -gt 50000 ]
"$PROGRAM" list store chat/ | cat evicted - | cmp - listed

# A record of any size is evicted with no free disk.
"$PROGRAM" put store a-video < video > out
when_full put --evict a-video store b-clip < clip > out
grep -q '^evicted a-video 50000000$' out
"$PROGRAM" get store b-clip | cmp - clip
mv packed store

for delay in 0.2 0.25 0.3 0.35 0.4 0.5; do
  kill_after "$delay" batch store long
  [ "$(count_sizes)" = 1 ]
  "$PROGRAM" batch store short > out
done

for delay in 0.01 0.05 0.1; do
  "$PROGRAM" put store a-video < video > out
  kill_after "$delay" delete store a-video
  if [ -n "$("$PROGRAM" list store a-video)" ]; then "$PROGRAM" get store a-video | cmp - video; fi
done

# A record of any size is swapped for its preview with no free disk, and is never missing. The one
# after it has to move, so this can't be done in one change.
head -c 4096 /dev/urandom > preview
"$PROGRAM" put store a-video < video > out
"$PROGRAM" put store b-video < video > out
cp store unswapped
for delay in 0.1 0.2 0.3 0.5; do
  kill_after "$delay" put --limit 0 store a-video < preview
  "$PROGRAM" get store a-video > got
  cmp -s got video || cmp got preview
  cp unswapped store
done

when_full put --evict chat/ store a-video < preview > out
printf 'accepted: it needs no space from the disk\n  shrinks a-video from 50000000 to 4096 bytes\n' | cmp - out
[ $(($(wc -c < unswapped) - $(wc -c < store))) -ge $((50000000 - 4096)) ]
"$PROGRAM" get store a-video | cmp - preview
"$PROGRAM" get store b-video | cmp - video

when_full delete store a-video b-video > out
[ "$("$PROGRAM" list store | wc -l)" = 200000 ]
"$PROGRAM" list store | cut -d' ' -f1 | xargs "$PROGRAM" delete store > out
"$PROGRAM" check store | grep -q '^sound: 0 records in a file of 11 pages'

"$PROGRAM" squeeze --disk 4096 --rounds 30 > out
