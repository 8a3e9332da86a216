#!/bin/sh
# Follows README.md as a new user would: adds the package to an empty project, runs each example,
# and compares what it prints with the output that's shown there.
set -eu

package=$PWD
project=$(mktemp -d)
trap 'rm -rf "$project"' EXIT

# Prints README.md's nth fenced block in the given language.
block() {
  awk -v fence="\`\`\`$1" -v n="$2" \
    '/^```/ { inside = ($0 == fence && ++seen == n); next } inside' "$package/README.md"
}

cd "$project"
grep '^stet ' "$package/package.stet" > package.stet
stet add "$package" me/carousel

for example in 1 2 3 4; do
  block stet "$example" > main.stet
  block text "$example" > expected.txt
  if [ ! -s main.stet ] || [ ! -s expected.txt ]; then
    echo "README.md has no example $example, or no output for it" >&2
    exit 1
  fi

  stet run main.stet > printed.txt
  diff -u expected.txt printed.txt
done
