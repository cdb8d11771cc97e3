#!/bin/sh
# Builds each of README.md's examples as a program of its own. An importer has to repeat some of this
# package's proofs, without the files in proofs/, so a proof that only just passes here could stop
# their release.
set -eu

package=$PWD
work=$(mktemp -d)
trap 'rm -rf "$work"' EXIT

# Prints the block that's number $2 among those in the language $1.
block() {
  awk -v fence="\`\`\`$1" -v wanted="$2" '
    /^```/ { inside = $0 == fence && ++seen == wanted; next }
    inside' "$package/README.md"
}

stet new "$work/user" tool empty
cd "$work/user"
rm -f src/*.tests
stet add "$package" viz/circles

for example in 1 2; do
  block stet $example > src/main.stet
  block text $example > "$work/expected"

  stet prove
  stet run src/main.stet > "$work/printed"
  diff "$work/expected" "$work/printed"
done
