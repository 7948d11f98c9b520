#!/bin/sh
# Runs the built program, $PROGRAM, on the example.
set -eu
here=$(dirname "$0")
example=$here/../examples/high-route.json

code=0
"$PROGRAM" "$example" > out || code=$?
[ "$code" = 1 ]
diff "$here/high-route.out" out

# A report that can't be written mustn't pass for one that was.
code=0
"$PROGRAM" "$example" > /dev/full 2> err || code=$?
[ "$code" = 3 ]
grep -q 'the output is incomplete' err
