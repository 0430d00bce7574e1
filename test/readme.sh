#!/bin/sh
# Runs README.md's examples of headings and a merge, and checks that each prints what its comment says.
set -eu
. test/user_program.sh

for section in Headings Merging; do
  sed -n "/^## $section/"',/^```$/p' "$package/README.md" | sed '1,/^```stet/d; $d' > src/main.stet
  printed=$(stet run src/main.stet)
  test "$printed" = "$(sed -n 's|.*// This prints ||p' src/main.stet)"
done
