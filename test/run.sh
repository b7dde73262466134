#!/bin/sh
# Runs the built program, $PROGRAM, in an empty folder.
set -eu

printf 'gallery,file,checksum\nAnna & Ben,Vows.jpg,0123456789abcdef\n' > listing.csv
"$PROGRAM" init
"$PROGRAM" publish listing.csv
grep -q '^/anna-ben/vows/,' links/addresses.csv
