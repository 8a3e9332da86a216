#!/bin/sh
# Follows README.md as a new user would: adds the package to an empty project, runs the example, and
# compares what it prints with the output that's shown there.
set -eu

package=$PWD
project=$(mktemp -d)
trap 'rm -rf "$project"' EXIT

# Prints README.md's fenced block in the given language.
block() {
  awk -v fence="\`\`\`$1" '/^```/ { inside = ($0 == fence); next } inside' "$package/README.md"
}

cd "$project"
block stet > main.stet
block text > expected.txt
if [ ! -s main.stet ] || [ ! -s expected.txt ]; then
  echo "README.md has no example, or no output for it" >&2
  exit 1
fi

grep '^stet ' "$package/package.stet" > package.stet
stet add "$package" me/carousel
stet run main.stet > printed.txt
diff -u expected.txt printed.txt
