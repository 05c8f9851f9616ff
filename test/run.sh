#!/bin/sh
# Takes the built program, $PROGRAM, through a cupboard of real folders. It runs in an empty folder.
set -eu
export XDG_DATA_HOME="$PWD/data"

# Root can read anything, so the program runs without that privilege.
unprivileged=
if [ "$(id -u)" = 0 ]; then
  unprivileged="setpriv --bounding-set=-dac_override,-dac_read_search"
  $unprivileged true || { echo "root can't give up reading everything" > "$SKIP_FILE"; exit 0; }
fi

# Runs the program, saves what it prints in the file out, and checks its exit code.
drives() {
  expected_code=$1
  shift
  code=0
  $unprivileged "$PROGRAM" "$@" > out 2>&1 || code=$?
  [ "$code" = "$expected_code" ] || { echo "$*: exit code $code: $(cat out)"; exit 1; }
}

expect_text() {
  grep -qF -- "$1" out || { echo "expected '$1', but got: $(cat out)"; exit 1; }
}

plug_in() { ln -sfn "$1" usb; }

mkdir -p red/docs blue empty
for name in a b c docs/d docs/e; do echo "$name" > "red/$name"; done
echo latin1 > "blue/$(printf 'caf\351')"
echo escape > "blue/$(printf 'two\nlines\033[2J')"
echo dots > 'blue/...'
echo slash > 'blue/back\slash'
mkfifo blue/pipe
ln -s ../red blue/link
cp -a red copy

plug_in red
before=$(ls -lR --full-time red)
drives 0 survey usb
expect_text 'New drive 1.'
[ "$before" = "$(ls -lR --full-time red)" ]

plug_in blue
drives 0 survey usb
expect_text 'Read 4 files'
expect_text 'Skipped 2 links or special files.'
drives 0 find lines
[ "$(wc -l < out)" = 2 ]

echo new > red/new
plug_in red
drives 0 survey usb
expect_text 'Known drive 1: 1 added, 0 edited, 0 removed.'

echo own > copy/own
plug_in copy
drives 0 survey usb
expect_text 'New drive 3: a clone of drive 1 as of its survey 1.'

cp -a data data.before
plug_in empty
drives 3 survey usb
drives 3 survey usb --as 1
diff -r data data.before

chmod 0 red/docs
plug_in red
drives 3 survey usb
expect_text "half or more of a known drive's bytes weren't seen on it."
diff -r data data.before
drives 1 survey usb --as 1
chmod 755 red/docs
expect_text 'Known drive 1: no changes.'
expect_text 'Unconfirmed: 2 files, kept as last seen.'

rm usb
printf 'caf\351\ndocs/d\nsha256:%s\nabsent\n' "$(sha256sum < copy/own | cut -c 1-64)" > wanted
drives 1 plan wanted
expect_text 'Fetch 2 drives for 3 of 4 wanted files.'
expect_text 'Drive 2:'
expect_text 'Drive 3:'
expect_text '  absent'

# Output that's lost is an error, and mustn't pass for an answer.
for command in 'survey red' 'survey red --dry-run' 'survey empty' 'find absent' 'find docs' \
    'plan wanted' list 'history 1'; do
  code=0
  "$PROGRAM" $command > /dev/full 2> out || code=$?
  [ "$code" = 2 ] || { echo "$command > /dev/full: exit code $code"; exit 1; }
  expect_text 'the disk is full'
done
