#!/bin/sh
# Runs the built program, $PROGRAM, with the most devices and cards that are allowed.
set -eu

"$PROGRAM" simulate --devices 1000 --days 3 > out
grep -q '^card .* device-1000$' out

"$PROGRAM" simulate --cards 1000000 > out
grep -q '^word-[0-9]\{7\} ' out

printf 'devices %s\nanswer 1000 right gato\n' "$(seq -s ' ' 1000)" > script
"$PROGRAM" play script > out
grep -q '^Merges: *999 made' out
