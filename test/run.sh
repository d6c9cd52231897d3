#!/bin/sh
# Runs the built program, $PROGRAM, in an empty folder.
set -eu

printf 'P5 2 2 255\nabcd' > in.pgm
"$PROGRAM" inspect in.pgm --out planes > report
grep -q "SHA-256: $(sha256sum < in.pgm | cut -c1-64)" report
"$PROGRAM" join planes --out back.pgm
cmp in.pgm back.pgm
