#!/bin/sh
# Runs the built program, $PROGRAM, on a drive with 20,000 files whose names are hard to tell apart.
set -eu
export XDG_DATA_HOME="$PWD/data"

expect_count() {
  count=$(grep -cF -- "$2" out || true)
  [ "$count" = "$1" ] || { echo "expected '$2' $1 times, but got $count: $(head out)"; exit 1; }
}

# Each folder has two different files, whose names differ only in how the å is encoded.
joined=$(printf 'bl\303\245b\303\246r')
apart=$(printf 'bla\314\212b\303\246r')
seq -f 'usb/%g' 10000 | xargs mkdir -p
{ seq -f "%g/$joined" 10000; seq -f "%g/$apart" 10000; } > wanted
(cd usb && awk '{ print NR > $0; close($0) }' ../wanted)
"$PROGRAM" survey usb > out

timeout 30 "$PROGRAM" find 'BL?B?R' > out
expect_count 20000 confirmed

timeout 30 "$PROGRAM" plan wanted > out
expect_count 0 'also matches'

echo "$joined" | timeout 30 "$PROGRAM" collect 1 usb - --into delivery > out
expect_count 1 'and 9994 more'

# Once another drive has other contents at those paths, every line has a notice.
cp -a usb other
(cd other && awk '{ print -NR > $0; close($0) }' ../wanted)
"$PROGRAM" survey other --new > out
"$PROGRAM" collect 1 usb wanted --into delivery > out
expect_count 20000 'also matches'
diff -r usb delivery/drive-1

timeout 30 "$PROGRAM" plan wanted --collected delivery > out
expect_count 20000 '  drive 2  /'
