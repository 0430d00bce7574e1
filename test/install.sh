#!/bin/sh
# Adds the package to a new program and runs that. A package can pass its own tests and still not
# compile for its users, as when a file is imported by its path from the project's root.
#
# The program's equality could overflow, so the package's claims can't be proved for it. It has no
# claims of its own, and mustn't be asked to. It would be if a `pub` function had a `proved require`.
set -eu
. test/user_program.sh

cat > src/main.stet <<END
import libs/myers

fn main() {
  before = List.filled_by(100, i => i * Env.args().size + i)
  after = List.filled_by(100, i => i + 3)
  Console.print("{myers.diff(before, after, (a, b) => a - b == 0).edit_count()}")

  merge = myers.merge(before, after, before[..50] + before[51..], (a, b) => a - b == 0)
  Console.print("{merge.merged().size} {merge.settled([]).size}")

  script = myers.diff(before, after, (a, b) => a - b == 0)
  Console.print("{script.hunks_with_headings(0, item => item * 2 == 100)[1].before_at}")
}
END

stet prove
stet build -o user
test "$(./user)" = "6
99 99
50"
