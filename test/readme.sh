#!/bin/sh
# Builds README.md's examples as one program, which has to print what README.md shows.
. test/setup.sh

# Prints what's inside README.md's code blocks of this language.
blocks() {
  awk -v start="\`\`\`$1" '/^```/ { is_inside = ($0 == start); next } is_inside' "$package/README.md"
}

blocks stet > src/main.stet
stet build
tmp/main > seen
blocks text | diff - seen
