#!/bin/sh
# Runs README.md's example as it's shown, from an empty folder. That project proves some of the
# package's claims again for its own format, which can fail even though they pass here.
#
# Proving the calls that make only some fixes takes over a minute, so that's left to slow/importer.sh,
# which passes `whole`.
set -eu

package=$PWD
project=$(mktemp -d)
trap 'rm -rf "$project"' EXIT

# Prints README.md's block of code in the given language.
block() { sed -n '/^```'"$1"'$/,/^```$/p' "$package/README.md" | grep -v '^```'; }

cd "$project"
commands=$(block sh)
eval "$(echo "$commands" | sed 's|PATH/TO/cleancopy|"$package"|')"
block stet > src/main.stet
stet run > printed.txt
block text | diff - printed.txt

if [ "${1:-}" != whole ]; then
  sed -i -e 's/{ Document, Fix, Format, Piece, Span }/{ Document, Format, Piece }/' \
    -e '/One bad change/,/^}/{/^}/!d;}' src/main.stet
fi

stet prove --thorough
