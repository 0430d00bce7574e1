import ./inputs { edited_pair }

test "a leap gives the frontier that as many steps do" (seed: u32, early: u8, steps: u8) {
  (before, after) = edited_pair(seed, 200)
  limits = Limits { deletes: before.size, inserts: after.size }
  start = min(Int(early % 64), before.size + after.size)
  end = min(start + 1 + Int(steps % 64), before.size + after.size)
  if start == end { return }  // A leap has to make an edit, and these paths have none left.

  var stepping = Search.new(each(:forward, :backward), Tuning {})
  stepping.start(before, after, (a, b) => a - b is 0..=1)
  stepping.advance_to(before, after, (a, b) => a - b is 0..=1, limits, start)

  var leaping = copy stepping
  leaping.leap(before, after, (a, b) => a - b is 0..=1, limits, end - start)
  stepping.advance_to(before, after, (a, b) => a - b is 0..=1, limits, end)
  expect leaping.frontier() == stepping.frontier() and leaping.most_kept == stepping.most_kept
}

// How many edits a search makes each time, on its way to 16.
fn leap_sizes(before: [Int], after: [Int], flat: u8) -> List<Size> {
  limits = Limits { deletes: before.size, inserts: after.size }
  var search = Search.new(:forward, Tuning { wide: 2, flat }), sizes = List<Size>()
  search.start(before, after, (a, b) => a == b)
  while search.edits() < 16 {
    sizes.push(search.leap_size())
    search.advance_to(before, after, (a, b) => a == b, limits, search.edits() + search.leap_size())
  }

  sizes
}

test "a search goes back to steps after a leap that doesn't pay, until its edits have doubled" {
  (before, after) = (List.filled(40, 0), List.filled(40, 1))
  expect leap_sizes(before, after, 0) == [1, 2, 2, 2, 2, 2, 2, 2, 2]
  expect leap_sizes(before, after, 255) == [1, 2, 1, 1, 1, 2, 1, 1, 1, 1, 1, 1, 1, 1]
}

// Keeping every frontier would take 1,000 numbers for each edit by the end.
test "a search holds fewer than 50 numbers for each edit, beyond its budget" {
  before = List.filled(2000, 0)
  after = List.filled(2000, 1)
  var search = Search.new(:forward, Tuning { budget: 1000 })
  search.start(before, after, (a, b) => a == b)
  for edits in 1..=2000 {
    search.step(before, after, (a, b) => a == b, Limits { deletes: 2000, inserts: 2000 })
    expect search.cells.size < 1000 + 50 * edits and search.remembered() < 100
  }
}
