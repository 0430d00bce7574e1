#!/bin/sh
# Checks the memory of whole diffs and merges, in an optimized build. Each runs in its own process.
set -eu
folder=$(mktemp -d)
trap 'rm -rf "$folder"' EXIT
stet build bench/memory.stet -o "$folder/memory"

for shape in unrelated random edited lopsided similar merge repeats headings; do
  "$folder/memory" "$shape"
done
