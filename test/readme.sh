#!/bin/sh
# Checks that README.md's example runs in a new program, and prints what the README shows.
set -e
package=$PWD
scratch=$(mktemp -d)
trap 'rm -rf "$scratch"' EXIT

# Prints the README's first block of code in a language.
first_block() {
  awk -v start="\`\`\`$1" 'inside && /^```/ { exit } inside; $0 == start { inside = 1 }' \
    "$package/README.md"
}

stet new "$scratch/game" tool empty
cd "$scratch/game"
stet add "$package" gfx/vram
first_block stet > src/main.stet
stet run src/main.stet > printed.txt
first_block text | diff - printed.txt
