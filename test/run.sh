#!/bin/sh
# Tries the built program, $PROGRAM, in an empty folder.
set -eu

# Runs the program with the remaining arguments, and expects an exit code and a part of its message.
expect_failure() {
  expected=$1 message=$2
  shift 2
  code=0
  "$PROGRAM" "$@" 2> err || code=$?
  if [ "$code" != "$expected" ] || ! grep -qF -e "$message" err; then
    echo "$*: expected $expected and \"$message\", but got $code and: $(cat err)" >&2
    exit 1
  fi
}

"$PROGRAM" --help | grep -q usage
"$PROGRAM" --help | grep -q -e '--pad MM'

echo 'not a scan' > notes.txt
expect_failure 1 "it isn't a scan file" --thin-below 5 --map map.csv notes.txt

# A scan isn't overwritten through another name for it.
python3 "$(dirname "$0")/../examples/make_scans.py"
cp left.pws original
ln -s left.pws soft.csv
ln left.pws hard.csv
for map in soft.csv hard.csv; do
  expect_failure 2 "names a scan" --thin-below 5 --map "$map" left.pws
  cmp "$map" original
done

# Nor is any other file that isn't a map.
ln -s notes.txt notes.csv
for map in notes.txt notes.csv; do
  expect_failure 2 "isn't an earlier map" --thin-below 5 --map "$map" left.pws
  [ "$(cat "$map")" = 'not a scan' ]
done

# A report that can't be written isn't taken for a clean bill of health.
if [ -e /dev/full ]; then
  expect_failure 3 "the report is incomplete" --thin-below 5 --map map.csv left.pws > /dev/full
fi

# Nor is one that went to the file that the map was to replace.
expect_failure 2 "where the report goes" --thin-below 8 --map both.txt left.pws > both.txt

# That's the reason given even if the file holds something else.
expect_failure 2 "where the report goes" --thin-below 8 --map notes.txt left.pws >> notes.txt

# README.md's three scans have a coarsest spacing of 10x6, and 400 mm isn't a whole number of sixes.
"$PROGRAM" --thin-below 8 --map map.csv --plan 200x400 --scope 0:1000 right.pws bottom.pws left.pws > plan
[ "$(grep -Ec '^J.* 400 +[0-9]+ +10x5 ' plan)" = 8 ]

# A scan whose name is in Latin-1 is refused, and the message tells it from others like it.
latin=$(printf 'sj\370.pws')
cp left.pws "$latin"
cp map.csv earlier.csv
for first in '' right.pws; do
  expect_failure 2 UTF-8 --thin-below 8 --map map.csv $first "$latin" > out
  [ ! -s out ]
  grep -qF 'sj\x{f8}.pws' err
  cmp map.csv earlier.csv
done
