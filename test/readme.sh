#!/bin/sh
# Runs README.md's first league as it's shown, and compares the report with the one shown under it.
set -eu

readme=$(dirname "$0")/../README.md

# Prints the README's code block in this language.
block() {
  awk -v fence='```'"$1" '/^```/ { is_inside = ($0 == fence); next } is_inside' "$readme"
}

mkdir -p tmp
ln -s "$PROGRAM" tmp/main
block sh > example.sh
block text > expected
sh example.sh > out
test -s out
diff expected out
