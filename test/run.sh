#!/bin/sh
# Runs the built program on the example, and checks its exit codes.
set -e
example=$(dirname "$0")/../example

"$PROGRAM" "$example/line.json" "$example/events.txt" > out
grep -qx 'total pulses=1 fired=2 missed=2 exposed=0' out

code=0
echo 'tick soon' | "$PROGRAM" "$example/line.json" > out 2> err || code=$?
test "$code" = 1
grep -qx 'replay: line 1: expected TIME COUNT' err

if [ -w /dev/full ]; then
  code=0
  "$PROGRAM" "$example/line.json" "$example/events.txt" > /dev/full 2> err || code=$?
  test "$code" = 3
fi
