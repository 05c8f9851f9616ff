#!/bin/sh
# Runs README.md's first run with the built program, $PROGRAM, and expects the output that it shows.
set -eu
readme="$(dirname "$0")/../README.md"

# Prints the fenced blocks of one language.
blocks() { sed -n "/^\`\`\`$1\$/,/^\`\`\`\$/p" "$readme" | grep -v '^```'; }

without_dates() { sed 's/seen [0-9-]* [0-9:]* UTC/seen DATE UTC/'; }

mkdir commands
ln -s "$PROGRAM" commands/drives
blocks sh > example.sh
blocks text | without_dates > expected
PATH="$PWD/commands:$PATH" TMPDIR="$PWD" sh example.sh 2>&1 | without_dates > printed
diff expected printed
