#!/bin/sh
# Runs the built program, $PROGRAM, in an empty folder.
set -e

"$PROGRAM" --help | grep -q usage
"$PROGRAM" demo -o demo
[ "$(head -n 2 demo/picture.ppm | tail -n 1)" = "1250 800" ]
