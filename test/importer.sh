#!/bin/sh
# Builds README.md's example as a program of its own. An importer has to repeat some of this
# package's proofs, without the files in proofs/, so a proof that only just passes here could stop
# their release.
set -eu

package=$PWD
work=$(mktemp -d)
trap 'rm -rf "$work"' EXIT

block() { sed -n "/^\`\`\`$1\$/,/^\`\`\`\$/p" "$package/README.md" | sed '1d;$d'; }

stet new "$work/user" tool empty
cd "$work/user"
rm -f src/*.tests
stet add "$package" viz/circles
block stet > src/main.stet
block text > "$work/expected"

stet prove
stet run src/main.stet > "$work/printed"
diff "$work/expected" "$work/printed"
