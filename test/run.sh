#!/bin/sh
# Takes the built program, $PROGRAM, through a cupboard of real folders. It runs in an empty folder.
set -eu
export XDG_DATA_HOME="$PWD/data"

# Root can read anything, so the program runs without that privilege.
unprivileged=
if [ "$(id -u)" = 0 ]; then
  unprivileged="setpriv --bounding-set=-dac_override,-dac_read_search"
  $unprivileged true || { echo "root can't give up reading everything" > "$SKIP_FILE"; exit 0; }
fi

# Runs the program, saves what it prints in the file out, and checks its exit code.
drives() {
  expected_code=$1
  shift
  code=0
  $unprivileged "$PROGRAM" "$@" > out 2>&1 || code=$?
  [ "$code" = "$expected_code" ] || { echo "$*: exit code $code: $(cat out)"; exit 1; }
}

expect_text() {
  grep -qF -- "$1" out || { echo "expected '$1', but got: $(cat out)"; exit 1; }
}

plug_in() { ln -sfn "$1" usb; }

mkdir -p red/docs blue empty
for name in a b c docs/d docs/e; do echo "$name" > "red/$name"; done
echo latin1 > "blue/$(printf 'caf\351')"
echo escape > "blue/$(printf 'two\nlines\033[2J')"
echo dots > 'blue/...'
echo slash > 'blue/back\slash'
mkfifo blue/pipe
ln -s ../red blue/link
cp -a red copy

plug_in red
before=$(ls -lR --full-time red)
drives 0 survey usb
expect_text 'New drive 1.'
[ "$before" = "$(ls -lR --full-time red)" ]

plug_in blue
drives 0 survey usb
expect_text 'Read 4 files'
expect_text 'Skipped 2 links or special files.'
drives 0 find lines
[ "$(wc -l < out)" = 2 ]

echo new > red/new
plug_in red
drives 0 survey usb
expect_text 'Known drive 1: 1 added, 0 edited, 0 removed.'

echo own > copy/own
plug_in copy
drives 0 survey usb
expect_text 'New drive 3: a clone of drive 1 as of its survey 1.'

cp -a data data.before
plug_in empty
drives 3 survey usb
drives 3 survey usb --as 1
diff -r data data.before

chmod 0 red/docs
plug_in red
drives 3 survey usb
expect_text "half or more of a known drive's bytes weren't seen on it."
diff -r data data.before
drives 1 survey usb --as 1
chmod 755 red/docs
expect_text 'Known drive 1: no changes.'
expect_text 'Unconfirmed: 2 files, kept as last seen.'

rm usb
printf 'caf\351\ndocs/d\nsha256:%s\nabsent\n' "$(sha256sum < copy/own | cut -c 1-64)" > wanted
drives 1 plan wanted
expect_text 'Fetch 2 drives for 3 of 4 wanted files.'
expect_text 'Drive 2:'
expect_text 'Drive 3:'
expect_text '  absent'

# Every copy can be checked by sha256sum, whatever its name, and keeps its modification time.
mkdir odd
for name in 'caf\351' 'two\nlines' 'back\\slash' 'return\r' ' *spaced ' SHA256SUMS \
    .drives-unfinished-copy; do
  printf "$name" > "odd/$(printf "$name")"
  printf 'sha256:%s\n' "$(printf "$name" | sha256sum | cut -c 1-64)"
done > odd.wanted
touch -d '1999-12-31 23:59:59.123456789' odd/SHA256SUMS
drives 0 survey odd --new

before=$(ls -lAR --full-time odd data)
plug_in odd
head -n 4 odd.wanted | drives 0 collect 4 usb - --into=deliveries/first
drives 0 collect 4 usb odd.wanted --into deliveries/first
expect_text 'Collected 7 of 7 wanted files so far.'
[ "$(cd deliveries/first && sha256sum --strict -c SHA256SUMS | grep -ac ': OK$')" = 7 ]
diff -r odd deliveries/first/drive-4
[ "$(stat -c %y odd/SHA256SUMS)" = "$(stat -c %y deliveries/first/drive-4/SHA256SUMS)" ]
drives 0 plan odd.wanted --collected deliveries/first
expect_text 'Fetch 0 drives for 0 of 0 wanted files.'

# No spelling of a delivery gets it onto the drive, and nor does a link in it.
for delivery in odd usb/ usb/new/deeper deliveries/../odd/new .; do
  drives 2 collect 4 usb odd.wanted --into "$delivery"
  expect_text inside
done

ln -s odd/new broken
drives 2 collect 4 usb odd.wanted --into broken
drives 2 collect 4 usb odd.wanted --into odd/new/../../beside
mkdir deliveries/linked
ln -s ../../odd deliveries/linked/drive-4
drives 1 collect 4 usb odd.wanted --into deliveries/linked
[ "$(grep -ac 'something else is in its place$' out)" = 7 ]
[ "$before" = "$(ls -lAR --full-time odd data)" ]

chmod 0 odd
drives 2 collect 4 usb odd.wanted --into deliveries/second
chmod 755 odd
[ ! -e deliveries/second ]

# Skipped folders are named in order of their bytes, whether or not those are UTF-8 or safe to print.
mkdir -p kept/lost+found kept/é "kept/$(printf '\200')" "kept/$(printf 'a\nb')" kept/Z
echo kept > kept/kept
echo found > kept/lost+found/12345
ln -s Z kept/link
chmod 0 kept/lost+found
drives 0 survey kept --skip é --skip "$(printf '\200')" --skip lost+found --skip link \
  --skip "$(printf 'a\nb')" --skip Z
[ "$(sed -n '2,5p;7,$p' out)" = "Read 1 file, 5 B.
Left out the folder Z.
Left out the folder a�b.
Left out the folder lost+found.
Left out the folder é.
Skipped 1 link or special file." ] || { cat out; exit 1; }
drives 1 find 12345
[ "$(grep -c 'drive 5' out)" = 0 ]
chmod 755 kept/lost+found

# A drive that's swapped while its survey waits for the catalog's lock isn't recorded.
before=$(ls -lR --full-time data)
plug_in red
exec 9< data/drives
flock 9
"$PROGRAM" survey usb --as 1 > out 2>&1 9<&- &
for _ in $(seq 200); do
  if ls -l "/proc/$!/fd" 2> /dev/null | grep -q '/data/drives$'; then break; fi
  sleep 0.05
done
plug_in blue
exec 9<&-
code=0
wait $! || code=$?
[ "$code" = 2 ] || { echo "the swapped survey ended with $code: $(cat out)"; exit 1; }
expect_text unplugged
[ "$before" = "$(ls -lR --full-time data)" ]

# Output that's lost is an error, and mustn't pass for an answer.
for command in 'survey red' 'survey red --dry-run' 'survey empty' 'find absent' 'find docs' \
    'plan wanted' list 'history 1' 'collect 4 odd odd.wanted --into deliveries/first' \
    'plan odd.wanted --collected deliveries/first'; do
  code=0
  "$PROGRAM" $command > /dev/full 2> out || code=$?
  [ "$code" = 2 ] || { echo "$command > /dev/full: exit code $code"; exit 1; }
  expect_text 'the disk is full'
done
