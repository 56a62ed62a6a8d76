#!/bin/sh
# Tries the built program, $PROGRAM, in an empty folder.
set -eu

"$PROGRAM" --help | grep -q usage

echo 'not a scan' > notes.txt
code=0
"$PROGRAM" --thin-below 5 --map map.csv notes.txt 2> err || code=$?
[ "$code" = 1 ]
grep -q "it isn't a scan file" err
