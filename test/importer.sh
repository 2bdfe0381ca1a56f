#!/bin/sh
# Puts README.md's example in a project of its own, which has to print what README.md shows, and
# pass its proofs.
set -eu

package=$PWD
project=$(mktemp -d)
trap 'rm -rf "$project"' EXIT

# Prints README.md's code block in this language.
block() {
  awk -v opening="\`\`\`$1" '/^```/ { is_inside = ($0 == opening); next } is_inside' "$package/README.md"
}

cd "$project"
stet new . tool empty
stet add "$package" scope/batchtree
block stet > src/main.stet
stet run src/main.stet > printed
[ "$(cat printed)" = "$(block text)" ] || { cat printed; echo "README.md shows something else"; exit 1; }
stet prove --thorough
