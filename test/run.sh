#!/bin/sh
# Tries the built program, $PROGRAM, in an empty folder.
set -eu

"$PROGRAM" --help | grep -q usage
"$PROGRAM" --help | grep -q -e '--pad MM'

echo 'not a scan' > notes.txt
code=0
"$PROGRAM" --thin-below 5 --map map.csv notes.txt 2> err || code=$?
[ "$code" = 1 ]
grep -q "it isn't a scan file" err

# A scan isn't overwritten through another name for it.
python3 "$(dirname "$0")/../examples/make_scans.py"
cp left.pws original
ln -s left.pws soft.csv
ln left.pws hard.csv
for map in soft.csv hard.csv; do
  code=0
  "$PROGRAM" --thin-below 5 --map "$map" left.pws 2> err || code=$?
  [ "$code" = 2 ]
  grep -q "names a scan" err
  cmp "$map" original
done

# Nor is any other file that isn't a map.
ln -s notes.txt notes.csv
for map in notes.txt notes.csv; do
  code=0
  "$PROGRAM" --thin-below 5 --map "$map" left.pws 2> err || code=$?
  [ "$code" = 2 ]
  grep -q "isn't an earlier map" err
  [ "$(cat "$map")" = 'not a scan' ]
done

# A report that can't be written isn't taken for a clean bill of health.
if [ -e /dev/full ]; then
  code=0
  "$PROGRAM" --thin-below 5 --map map.csv left.pws > /dev/full 2> err || code=$?
  [ "$code" = 3 ]
  grep -q "the report is incomplete" err
fi

# Nor is one that went to the file that the map was to replace.
code=0
"$PROGRAM" --thin-below 8 --map both.txt left.pws > both.txt 2> err || code=$?
[ "$code" = 2 ]
grep -q "where the report goes" err

# That's the reason given even if the file holds something else.
code=0
"$PROGRAM" --thin-below 8 --map notes.txt left.pws >> notes.txt 2> err || code=$?
[ "$code" = 2 ]
grep -q "where the report goes" err

# README.md's three scans have a coarsest spacing of 10x6, and 400 mm isn't a whole number of sixes.
"$PROGRAM" --thin-below 8 --map map.csv --plan 200x400 --scope 0:1000 right.pws bottom.pws left.pws > plan
[ "$(grep -Ec '^J.* 400 +[0-9]+ +10x5 ' plan)" = 8 ]

# A scan whose name is in Latin-1 is refused, and the message tells it from others like it.
latin=$(printf 'sj\370.pws')
cp left.pws "$latin"
cp map.csv earlier.csv
for first in '' right.pws; do
  code=0
  "$PROGRAM" --thin-below 8 --map map.csv $first "$latin" > out 2> err || code=$?
  [ "$code" = 2 ]
  [ ! -s out ]
  grep -q UTF-8 err
  grep -qF 'sj\x{f8}.pws' err
  cmp map.csv earlier.csv
done
