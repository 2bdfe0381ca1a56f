#!/bin/sh
# Puts each of README.md's examples in a project of its own, which has to print what README.md
# shows, and pass its proofs.
set -eu

package=$PWD
projects=$(mktemp -d)
trap 'rm -rf "$projects"' EXIT

# Prints README.md's code block in this language that has this number.
block() {
  awk -v opening="\`\`\`$1" -v wanted="$2" \
    '/^```/ { is_inside = ($0 == opening && ++seen == wanted); next } is_inside' "$package/README.md"
}

count=$(grep -c '^```stet$' README.md) || { echo "README.md has no examples"; exit 1; }

for number in $(seq "$count"); do
  mkdir "$projects/example$number"
  cd "$projects/example$number"
  stet new . tool empty
  stet add "$package" scope/batchtree
  block stet $number > src/main.stet
  stet run src/main.stet > printed
  [ "$(cat printed)" = "$(block text $number)" ] || { cat printed; echo "README.md shows something else"; exit 1; }
  stet prove --thorough
done
