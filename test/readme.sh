#!/bin/sh
# Runs README.md's examples of headings and a merge, and checks that each prints what its comment says.
set -eu
package=$PWD
folder=$(mktemp -d)
trap 'rm -rf "$folder"' EXIT
stet new "$folder/user" tool empty
cd "$folder/user"
stet add "$package" libs/myers

rm -f src/*.tests
for section in Headings Merging; do
  sed -n "/^## $section/"',/^```$/p' "$package/README.md" | sed '1,/^```stet/d; $d' > src/main.stet
  printed=$(stet run src/main.stet)
  test "$printed" = "$(sed -n 's|.*// This prints ||p' src/main.stet)"
done
