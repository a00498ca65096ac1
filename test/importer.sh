#!/bin/sh
# Adds the package to a new project, whose program is the one in README.md. That project proves some
# of the package's claims again for its own format, which can fail even though they pass here.
#
# Proving the calls that make only some fixes takes over a minute, so that's left to slow/importer.sh,
# which passes `whole`.
set -eu

package=$PWD
project=$(mktemp -d)
trap 'rm -rf "$project"' EXIT

stet new "$project" tool empty
cd "$project"
stet add "$package" local/cleancopy
rm -f src/main.tests
sed -n '/^```stet$/,/^```$/p' "$package/README.md" | grep -v '^```' > src/main.stet

stet run src/main.stet > printed.txt
diff - printed.txt <<'END'
Teh cat & I
The <b>cats</b> &amp; I &lt;3 fish
The <b>cats</b> &amp; I
byte 10: the format can't spell its text
Teh <b>dog</b> &amp; I
fix 1: its span runs outside the view or cuts a character
END

if [ "${1:-}" != whole ]; then
  sed -i -e 's/{ Document, Fix, Format, Piece, Span }/{ Document, Format, Piece }/' \
    -e '/One bad change/,/^}/{/^}/!d;}' src/main.stet
fi

stet prove --thorough
