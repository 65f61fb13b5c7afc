#!/bin/sh
# Runs each of README.md's programs, and compares how its output starts with the text under it.
set -e

mkdir -p tmp
folder=$(mktemp -d tmp/readme_XXXXXX)
trap 'rm -rf "$folder"' EXIT

# block KIND NUMBER prints one of README.md's fenced blocks.
block() {
  awk -v fence="\`\`\`$1" -v wanted="$2" '
    /^```/ { inside = $0 == fence && ++seen == wanted; next }
    inside' README.md
}

for number in 1 2; do
  # Inside the package, it goes by its own name.
  block stet $number | sed 's|local/tilechain|tilechain|' > "$folder/example.stet"
  block text $number > "$folder/shown"
  test -s "$folder/shown"
  stet build "$folder/example.stet" -o "$folder/example"
  "$folder/example" > "$folder/printed"
  head -n "$(wc -l < "$folder/shown")" "$folder/printed" | diff "$folder/shown" -
done
