#!/bin/sh
# Adds the package to a new project, and runs the README's examples there.
set -eu
package=$PWD
project=$(mktemp -d)
trap 'rm -rf "$project"' EXIT
cd "$project"

stet new . tool empty > log 2>&1
stet add "$package" tables/unstack > log 2>&1
if grep 'unproved guard' log; then exit 1; fi

# Prints one of the README's blocks, by its kind and its number among those.
block() {
  awk -v start='```'"$1" -v number="$2" \
    '$0 == "```" && on { exit } on; $0 == start && ++seen == number { on = 1 }' "$package/README.md"
}

rm -f src/main.tests
for number in 1 2 3; do
  block stet $number > src/main.stet
  stet run src/main.stet > printed
  block text $number | diff - printed
done

# A `proved require` on any pub function, even in src/, would have every importer prove the package.
stet prove > log 2>&1 || { cat log; exit 1; }
if grep '^Proved' log; then exit 1; fi
