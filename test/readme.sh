#!/bin/sh
# Runs each of README.md's examples, and checks that it prints just the text that's shown below it.
set -eu
. test/user_program.sh

# Prints the block that's in this language and has this number, counting from 1.
block() {
  awk -v fence='```'"$1" -v wanted="$2" '
    $0 == "```" { inside = 0 }
    inside { print }
    $0 == fence { inside = ++count == wanted }
  ' "$package/README.md"
}

# A new example fails here until it's added to the loop.
test "$(grep -c '^```stet$' "$package/README.md")" = 3
for example in 1 2 3; do
  block stet "$example" > src/main.stet
  stet run src/main.stet > "$folder/printed"
  block text "$example" | diff - "$folder/printed"
done
