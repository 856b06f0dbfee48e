#!/bin/sh
# Runs README.md's first example in a new program, and compares what it prints with what's shown.
set -eu

package=$PWD
scratch=$(mktemp -d)
trap 'rm -rf "$scratch"' EXIT

# Prints the first block of code that's marked with this language.
first_block() {
  awk -v fence='```'"$1" 'inside && /^```/ { exit } inside { print } $0 == fence { inside = 1 }' \
    "$package/README.md"
}

stet new "$scratch/example" tool empty > /dev/null
cd "$scratch/example"
stet add "$package" forum/tagmend > /dev/null
first_block stet > src/main.stet
first_block text > "$scratch/shown"
stet run src/main.stet > "$scratch/printed"
diff "$scratch/shown" "$scratch/printed"
