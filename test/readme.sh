#!/bin/sh
# Follows README.md as a new user would: adds the package to an empty project, runs each example,
# and compares what it prints with the output that's shown there. It also tests the example's Panel.
set -eu

package=$PWD
project=$(mktemp -d)
trap 'rm -rf "$project"' EXIT

# Prints README.md's nth fenced block in the given language.
block() {
  awk -v fence="\`\`\`$1" -v n="$2" \
    '/^```/ { inside = ($0 == fence && ++seen == n); next } inside' "$package/README.md"
}

cd "$project"
grep '^stet ' "$package/package.stet" > package.stet
stet add "$package" me/carousel

# Callers copy the way to resize, so it has to work for any widths, even if the panel starts hidden.
block stet 2 > panel.stet
cat > panel.tests <<'END'
type Width = Int where 1 <= it <= 2000
type Step = hide | resize(Width) | scroll(Int)

test "a hidden panel draws nothing, and keeps its place" (steps: List<Step>) {
  var panel = Panel {}, never_hidden = Panel {}
  for step in steps {
    match step {
      :hide => {
        panel.resize(0)
        expect panel.items_to_draw().is_empty()
      }
      :resize(width) => {
        panel.resize(width)
        never_hidden.resize(width)
        expect panel.offset == never_hidden.offset
        expect panel.strip?.container_width == width
        expect panel.items_to_draw() == never_hidden.strip.map(s => s.visible_items(panel.offset))
      }
      :scroll(offset) => {
        panel.offset = offset
        never_hidden.offset = offset
      }
    }
  }
}
END
stet test panel.tests
rm panel.stet panel.tests

for example in 1 2 3 4; do
  block stet "$example" > main.stet
  block text "$example" > expected.txt
  if [ ! -s main.stet ] || [ ! -s expected.txt ]; then
    echo "README.md has no example $example, or no output for it" >&2
    exit 1
  fi

  stet run main.stet > printed.txt
  diff -u expected.txt printed.txt
done
