#!/bin/sh
# Checks that the built program, $PROGRAM, starts and reports an archive that isn't there.
set -eu
export HOME="$PWD"

"$PROGRAM" --help | grep -q -- --smallest-tile
"$PROGRAM" --help | grep -q -- '--clip  *trim'

code=0
"$PROGRAM" --archive "$URL" --area 0 0 100 100 --smallest-tile 10 500 > out 2> err || code=$?
[ "$code" = 1 ]
[ ! -s out ]
grep -q "can't get the archive's limit" err
