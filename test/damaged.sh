#!/bin/sh
# Times the built program, $PROGRAM, in a large store where another record has a damaged page.
set -eu

# Long keys make a tall tree.
video() { printf 'video-%s%0200d' "$1" 0; }

# Prints the last page before the second argument whose level in the tree is the first.
last_page_at() {
  number=$(($2 - 1))
  while [ "$(od -An -tu1 -j $((number * 4096 + 8)) -N1 sound)" -ne "$1" ]; do
    number=$((number - 1))
  done
  echo "$number"
}

# Prints the processor time that an edit takes, in milliseconds.
cost() (
  "$PROGRAM" "$@" < preview > out
  times > used
  awk -F '[ms ]' 'NR == 2 { print int(1000 * (60 * ($1 + $4) + $2 + $5)) }' used
)

# Runs an edit on the sound store, and again with this page damaged. The extra half second is for a
# busy machine.
expect_as_quick() {
  page=$1
  shift
  cp sound store
  usual=$(cost "$@")
  cp sound store
  printf damage | dd of=store bs=1 seek=$((page * 4096 + 100)) conv=notrunc 2> out
  taken=$(cost "$@")
  if [ "$taken" -gt $((3 * usual + 500)) ]; then
    echo "with page $page damaged, $1 took $taken ms and not $usual"
    exit 1
  fi
}

head -c 4096 /dev/zero > preview
"$PROGRAM" create sound > out
for name in a b c d; do
  head -c 30000000 /dev/zero | "$PROGRAM" put sound "$(video $name)" > out
done
head -c 10000 /dev/zero | "$PROGRAM" put sound zz > out
tree_pages=$("$PROGRAM" check sound | sed -n 's/,//; s/^  tree: \([0-9]*\) pages.*/\1/p')

# The file's last pages are the last video's and zz's, and have to move when the first video goes.
upper=$(last_page_at 3 "$tree_pages")
leaf=$(last_page_at 0 "$tree_pages")
for page in "$(last_page_at 3 "$upper")" "$upper" "$(last_page_at 2 "$tree_pages")" \
    "$(last_page_at 1 "$tree_pages")" "$leaf"; do
  expect_as_quick "$page" delete store "$(video a)"
  expect_as_quick "$page" put --limit 0 store "$(video a)"
done

# When the video just before it goes, zz's last page moves again and again.
printf 'delete %s\ndelete nobody\n' "$(video d)" > two_deletions
expect_as_quick "$leaf" batch store two_deletions
expect_as_quick "$leaf" delete store "$(video d)"
expect_as_quick "$leaf" put --limit 0 store "$(video d)"
