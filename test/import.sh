#!/bin/sh
# Adds the package to a new project, and runs the README's example there.
set -eu
package=$PWD
project=$(mktemp -d)
trap 'rm -rf "$project"' EXIT
cd "$project"

stet new . tool empty > log 2>&1
stet add "$package" tables/unstack > log 2>&1
if grep 'unproved guard' log; then exit 1; fi

# Prints the README's first block of one kind.
block() { awk -v start='```'"$1" '$0 == "```" && on { exit } on; $0 == start { on = 1 }' "$package/README.md"; }

rm -f src/main.tests
block stet > src/main.stet
stet run src/main.stet > printed
block text | diff - printed

# A `proved require` on any pub function, even in src/, would have every importer prove the package.
stet prove > log 2>&1 || { cat log; exit 1; }
if grep '^Proved' log; then exit 1; fi
