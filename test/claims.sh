#!/bin/sh
# Proves a user's own claims about a diff of their own type. Their proof checks the package's lemmas
# again, and can refuse one that passes here.
set -eu
package=$PWD
folder=$(mktemp -d)
trap 'rm -rf "$folder"' EXIT
stet new "$folder/user" tool empty
cd "$folder/user"
stet add "$package" libs/myers

rm -f src/*.tests
cat > src/main.stet <<END
import libs/myers

data Task { id: Int, title: Text }

fn updates(shown: [Task], wanted: [Task]) -> Int {
  claim never panics except ["deep recursion"]
  claim terminates
  claim result <= shown.size + wanted.size

  myers.diff(shown, wanted, (a, b) => a.id == b.id).edit_count()
}

fn main() { Console.print("{updates([], [])}") }
END

stet prove --thorough
