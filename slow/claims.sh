#!/bin/sh
# Proves a user's own claims about a diff and a merge of their own type. Their proof checks the
# package's lemmas again, and can refuse one that passes here.
set -eu
. test/user_program.sh

cat > src/main.stet <<END
import libs/myers

data Task { id: Int, title: Text }

// They share one equality, so that the search is only proved once.
fn have_same_id(a: Task, b: Task) -> Bool { a.id == b.id }

fn updates(shown: [Task], wanted: [Task]) -> Int {
  claim never panics except ["deep recursion"]
  claim terminates
  claim result <= shown.size + wanted.size

  myers.diff(shown, wanted, have_same_id).edit_count()
}

fn keep_ours(base: [Task], ours: [Task], theirs: [Task]) -> List<Task> {
  claim never panics except ["deep recursion"]
  claim terminates
  claim succeeds

  merge = myers.merge(base, ours, theirs, have_same_id)
  merge.settled(List.filled(merge.conflict_count(), :ours))
}

fn accept_all(shown: [Task], wanted: [Task]) -> List<Task> {
  claim never panics except ["deep recursion"]
  claim succeeds

  script = myers.diff(shown, wanted, have_same_id)
  myers.apply_hunks(shown, script.hunks_with_headings(3, task => task.title.ends_with(":")))
}

fn main() {
  Console.print("{updates([], [])} {keep_ours([], [], []).size} {accept_all([], []).size}")
}
END

stet prove --thorough
