#!/bin/sh
# Runs the built program on the example, and on a case that it has to refuse.
set -eu
examples=$(dirname "$0")/../examples

"$PROGRAM" "$examples/nine-theaters.json" --today 2027-01-08 > report
diff "$examples/nine-theaters.txt" report

code=0
grep -v unlisted_farther_than "$examples/nine-theaters.json" | "$PROGRAM" - > out 2> err || code=$?
[ "$code" = 1 ]
[ ! -s out ]
grep -qxF 'stagings: Lakefront Rep: the distance from Chicago to Minneapolis is needed' err

# A report that can't be written mustn't pass for a whole one.
if [ -w /dev/full ]; then
  code=0
  "$PROGRAM" "$examples/nine-theaters.json" > /dev/full 2> err || code=$?
  [ "$code" = 3 ]
  grep -q '^stagings: the output is incomplete' err
fi
