#!/bin/sh
# Runs the built program, $PROGRAM, in an empty folder.
set -e

"$PROGRAM" --help | grep -q usage
"$PROGRAM" demo --width 100 -o demo

# An input isn't replaced even if it's reached through a link.
ln -s demo/filled.ppm link.ppm
cp link.ppm before.ppm
code=0
"$PROGRAM" fill link.ppm demo/mask.ppm --seed 2 -o demo 2> message || code=$?
[ "$code" = 1 ]
grep -q 'a result would replace it' message
cmp link.ppm before.ppm

# An input may be a pipe.
mkfifo pipe
cat demo/picture.ppm > pipe &
"$PROGRAM" fill pipe demo/mask.ppm -o piped
wait
cmp piped/filled.ppm demo/filled.ppm
