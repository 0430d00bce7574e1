// Calls of the package, and ways to look at its answers, that several files of tests share.

import ./inputs { Judge, is_same_letter }
import ./model { Row }
import ./myers { Hunk, Merge, Run, Script, diff, merge }

pub fn diff_bytes(before: Str, after: Str) -> Script<u8> {
  diff(before.bytes, after.bytes, (a, b) => a == b)
}

pub fn shown(runs: [Run<u8>]) -> Text {
  runs.map(run => "{["=", "-", "+"][Int(run.action)]}{run.items.utf8_lossy()}").join(" ")
}

pub fn rows_of(runs: [Run<u8>]) -> List<Row> {
  runs.flat_map(run => List.filled_by(run.items.size, i => Row {
    action: run.action,
    x: run.before_at + if run.action is :insert { 0 } else { i },
    y: run.after_at + if run.action is :delete { 0 } else { i },
    item: run.items[i],
  }))
}

pub fn expect_rows(hunks: [Hunk<u8>], expected: [List<Row>]) {
  expect hunks.map(hunk => rows_of(hunk.runs)) == expected
  for hunk in hunks {
    rows = rows_of(hunk.runs)
    expect hunk.runs.all(run => not run.items.is_empty())
    expect hunk.before_at == rows[0].x and hunk.after_at == rows[0].y
    expect hunk.before_size == rows.count(row => row.action is not :insert)
    expect hunk.after_size == rows.count(row => row.action is not :delete)
  }
}

pub fn merge_bytes(base: Str, ours: Str, theirs: Str) -> Merge<u8> {
  merge(base.bytes, ours.bytes, theirs.bytes, (a, b) => a == b)
}

pub fn merge_letters(base: Str, ours: Str, theirs: Str) -> Merge<u8> {
  merge(base.bytes, ours.bytes, theirs.bytes, is_same_letter)
}

pub fn merged_text(base: Str, ours: Str, theirs: Str) -> Text {
  merge_bytes(base, ours, theirs).merged().utf8_lossy()
}

pub fn regions_of(base: Str, ours: Str, theirs: Str) -> List<Text> {
  shown_regions(merge_bytes(base, ours, theirs))
}

// A region is shown by its kind, its three positions and its three lists of items.
pub fn shown_regions(found: Merge<u8>) -> List<Text> {
  found.regions.map(region => {
    items = [region.base, region.ours, region.theirs].map(each => each.utf8_lossy()).join("/")
    "{region.kind.name} {region.base_at},{region.ours_at},{region.theirs_at} {items}"
  })
}

pub fn comparisons(before: [Int], after: [Int]) -> Int {
  earlier = Judge.same.calls.size
  _ = diff(before, after, (a, b) => Judge.same(a, b))
  Judge.same.calls.size - earlier
}
