#!/bin/sh
# Runs the built program, $PROGRAM, on real folders.
set -eu

"$PROGRAM" init school --place school --space 1G
"$PROGRAM" join hall --from school --place hall --space 1G
"$PROGRAM" copies hall 3
"$PROGRAM" meet school hall
"$PROGRAM" status school | grep -q 'wants 3 copies'
