#!/bin/sh
# A join code that's too short stops the built server before it makes its data folder. A scene
# can't set a variable to nothing, so only this shows that an empty code doesn't leave sign-up open.
set -eu
for code in "" elevenbytes; do
  status=0
  JOIN_CODE=$code DATA=data timeout 20 "$PROGRAM" >output 2>&1 || status=$?
  cat output
  test "$status" = 2
  grep -q "JOIN_CODE: must have at least 12 bytes" output
  test ! -e data
done
