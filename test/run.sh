#!/bin/sh
# Runs README.md's example with the built program, $PROGRAM, in an empty folder.
set -eu

readme="$(dirname "$0")/../README.md"
block() { sed -n "/^\`\`\`$1\$/,/^\`\`\`\$/p" "$readme" | sed '1d;$d'; }

mkdir commands
ln -s "$PROGRAM" commands/portfolio-links
block sh > example.sh
PATH="$PWD/commands:$PATH" sh -e example.sh > printed

block csv | diff - links/redirects.csv
grep -qF 'withdrawn: /iceland/puffins/' printed
grep -qF '"a4e624d686e03ed2","beach.jpg in Far North (line 3)","/iceland/black-sand/"' printed
