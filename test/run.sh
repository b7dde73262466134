#!/bin/sh
# Runs README.md's examples with the built program, $PROGRAM, in an empty folder.
set -eu

readme="$(dirname "$0")/../README.md"
block() { sed -n "/^## $1\$/,/^## /p" "$readme" | sed -n "/^\`\`\`$2\$/,/^\`\`\`\$/p" | sed '1d;$d'; }

# Takes the title of the example's section.
run_example() {
  rm -rf links
  block "$1" sh > example.sh
  PATH="$PWD/commands:$PATH" sh -e example.sh > printed
  block "$1" csv | diff - links/redirects.csv
}

mkdir commands
ln -s "$PROGRAM" commands/portfolio-links

run_example 'Example'
grep -qF 'withdrawn: /iceland/puffins/' printed
grep -qF '"a4e624d686e03ed2","beach.jpg in Far North (line 3)","/iceland/black-sand/"' printed

run_example 'Answering a whole gallery at once'
grep -qxF '/jones/: 1 answered' printed
grep -qxF '/old-scans/: 3 answered' printed

run_example 'Bringing in an existing site'
grep -qF '0 imported, 4 unchanged' printed
grep -qF '/iceland/puffins-2/,/iceland/,Iceland,IMG_3.jpg' links/addresses.csv
