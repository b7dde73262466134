#!/bin/sh
# Runs README.md's examples with the built program, $PROGRAM, in an empty folder.
set -eu

readme="$(dirname "$0")/../README.md"

# Takes a section's title and a language, and prints all of the section's blocks in that language.
blocks() {
  sed -n "/^## $1\$/,/^## /p" "$readme" | sed -n "/^\`\`\`$2\$/,/^\`\`\`\$/p" | grep -v '^```'
}

run_example() {
  rm -rf links
  blocks "$1" sh > example.sh
  PATH="$PWD/commands:$PATH" sh -e example.sh > printed
}

mkdir commands
ln -s "$PROGRAM" commands/portfolio-links

# The first example shows all that it prints, and the others show their redirects.
section='Example'
run_example "$section"
blocks "$section" text | diff - printed

section='Answering a whole gallery at once'
run_example "$section"
blocks "$section" text | diff - links/redirects.csv
grep -qxF '/jones/: 1 answered' printed
grep -qxF '/old-scans/: 3 answered' printed

section='Bringing in an existing site'
run_example "$section"
blocks "$section" text | diff - links/redirects.csv
grep -qF '0 imported, 4 unchanged' printed
grep -qF '/iceland/puffins-2/,/iceland/,Iceland,IMG_3.jpg' links/addresses.csv
