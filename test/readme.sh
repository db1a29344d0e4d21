#!/bin/sh
# Runs README.md's example in a new project, as it says to, and compares what it prints.
set -eu
package=$PWD
scratch=$(mktemp -d)
trap 'rm -rf "$scratch"' EXIT

# Prints the nth fenced block.
block() { awk -v n="$1" '/^```/ { fences++; next } fences == 2 * n - 1' "$package/README.md"; }

cd "$scratch"
eval "$(block 1 | sed 's/DIR/"$package"/')"
block 2 > src/main.stet
stet run src/main.stet > printed
block 3 | diff - printed
