#!/bin/sh
# Runs the built program, $PROGRAM, on a drive with many files and on a cupboard that's hard to plan.
set -eu
export XDG_DATA_HOME="$PWD/data"

expect_text() {
  grep -qF -- "$1" out || { echo "expected '$1', but got: $(head out)"; exit 1; }
}

# Creates each file that standard input names, holding its own last name.
make_files() {
  awk -F / '{ print $NF > $0; close($0) }'
}

seq -f 'big/%g' 0 99 | xargs mkdir -p
seq 100000 | awk '{ print "big/" ($1 % 100) "/doc" $1 }' | make_files
"$PROGRAM" survey big > out
expect_text 'Read 100,000 files'

mv big/7 big/renamed
"$PROGRAM" survey big > out
expect_text 'Known drive 1: 1000 added, 0 edited, 1000 removed.'

# 20,000 names are skipped, and ten of them are folders that the record has files in.
"$PROGRAM" survey big --dry-run $(seq -f '--skip=%g' 90 20089) > out
expect_text 'Known drive 1: no changes.'
expect_text 'Unconfirmed: 10,000 files'
[ "$(grep -c '^Left out' out)" = 10 ]

seq 100000 | sed 's/^/doc/' | "$PROGRAM" plan > out
expect_text 'Fetch 1 drive for 100,000 of 100,000 wanted files.'

# A collection is killed once it has begun, and the next one finishes the job.
seq 20000 | sed 's/^/doc/' > wanted
"$PROGRAM" collect 1 big wanted --into delivery > out &
while [ ! -d delivery/drive-1/50 ] && kill -0 $!; do sleep 0.01; done
kill -9 $! || true
wait
"$PROGRAM" collect 1 big wanted --into delivery > out
expect_text 'Collected 20,000 of 20,000 wanted files so far.'
[ "$(ls -A delivery | wc -l)" = 2 ]
[ "$(cd delivery && sha256sum --strict -c SHA256SUMS | grep -c ': OK$')" = 20000 ]

seq 100000 | sed 's/^/doc/' | "$PROGRAM" plan --collected delivery > out
expect_text 'Fetch 1 drive for 80,000 of 80,000 wanted files.'

# One path of 3,000 characters is printed whole, and its row is the only long one.
expect_one_long_row() {
  expect_text "$long"
  count=$(awk 'length > 200' out | wc -l)
  [ "$count" = 1 ] || { echo "$1 printed $count long rows"; exit 1; }
}

long=$(printf '%099d/' $(seq 30))long
mkdir -p "big/${long%/*}"
echo long > "big/$long"
"$PROGRAM" survey big > out
{ seq 20000 | sed 's/^/doc/'; echo long; } | "$PROGRAM" plan > out
expect_one_long_row plan
"$PROGRAM" find '' --digests > out
expect_one_long_row find

# One exhibit outweighs all of those files, so a drive with another in its place is uncertain.
truncate -s 5M big/exhibit.img
"$PROGRAM" survey big > out
expect_text 'Known drive 1: 1 added, 0 edited, 0 removed.'

truncate -s 7M big/exhibit.img
code=0
"$PROGRAM" survey big > out || code=$?
expect_text "half or more of a known drive's bytes weren't seen on it."
[ "$code" = 3 ]

# 3,000 files are scattered over 150 drives, with up to four copies of each. The search has to give
# up on proving the fewest, say so, and still assign every file.
export XDG_DATA_HOME="$PWD/scattered"
seq -f 'drive%g' 0 149 | xargs mkdir
awk 'BEGIN {
  state = 1
  for (file = 1; file <= 3000; file++) for (copy = 0; copy < 4; copy++) {
    state = state * 16807 % 2147483647
    print "drive" (state % 150) "/item" file
  }
}' | make_files
for number in $(seq 0 149); do "$PROGRAM" survey "drive$number" > out; done
expect_text 'New drive 150.'

seq 3000 | sed 's/^/item/' | "$PROGRAM" plan > out
expect_text 'for 3,000 of 3,000 wanted files.'
expect_text 'Fewer may do'
[ "$(grep -c '^  item' out)" = 3000 ]

# A backup that kept copying itself has left folders 3,000 deep, far past Linux's longest path.
export XDG_DATA_HOME="$PWD/nested"
trap 'rm -rf deep deep-delivery' EXIT
chain=$(printf 'n/%.0s' $(seq 1000))
mkdir deep
seq -f 'deep/doc%g' 1000 | make_files
for _ in 1 2 3; do
  mkdir -p "outer/$chain"
  mv deep "outer/$chain"
  mv outer deep
done

timeout 30 "$PROGRAM" survey deep > out || { echo "the deep survey ended with $?"; exit 1; }
expect_text 'Read 1,000 files'
echo "/${chain}deep/${chain}deep/${chain}deep/doc1000" | "$PROGRAM" plan > out
expect_text 'Fetch 1 drive for 1 of 1 wanted file.'

seq -f 'doc%g' 1000 > wanted
for heading in 'Copied:' 'Already collected:'; do
  timeout 30 "$PROGRAM" collect 1 deep wanted --into deep-delivery > out \
    || { echo "the deep collection ended with $?"; exit 1; }
  expect_text "$heading"
done

# 1,000 snapshots share one file of 200 MB, which would take minutes to read for each name.
export XDG_DATA_HOME="$PWD/linked"
seq -f 'backup/%g' 1000 | xargs mkdir -p
truncate -s 200M disk.img
for number in $(seq 1000); do ln disk.img "backup/$number/"; done

timeout 30 "$PROGRAM" survey backup > out || { echo "the linked survey ended with $?"; exit 1; }
expect_text 'Read 1,000 files, 209.7 GB.'
"$PROGRAM" find disk.img --digests > out
[ "$(grep -c "sha256:$(sha256sum < disk.img | cut -c 1-64)" out)" = 1000 ]

# A file that's far larger than any buffer is copied whole.
echo disk.img | "$PROGRAM" collect 1 backup - --into linked-delivery > out
cmp disk.img linked-delivery/drive-1/1/disk.img
