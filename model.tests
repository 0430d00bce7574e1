// The slow, plain versions and the inputs that the other tests share. Nothing here calls the
// package.

// With so few values, generated sequences have many ways to line up.
pub type Digit = u8 where it <= 3

// The length of a longest common subsequence, by the textbook's table.
pub fn table_lcs<T>(before: [T], after: [T], equal: fn(T, T) -> Bool) -> Int {
  var lengths = List.filled(before.size + 1, List.filled(after.size + 1, 0))
  for x in 0..before.size {
    for y in 0..after.size {
      lengths[x + 1][y + 1] = if equal(before[x], after[y]) {
        lengths[x][y] + 1
      } else {
        max(lengths[x][y + 1], lengths[x + 1][y])
      }
    }
  }

  lengths[before.size][after.size]
}

// Any relation between digits, with a bit for each pair. Most aren't symmetric, transitive or
// reflexive.
pub fn related(relation: u16, a: Digit, b: Digit) -> Bool { (relation >> (a * 4 + b)) & 1 == 1 }

// Every word of up to `longest` letters.
pub fn all_words(letters: [u8], longest: Size) -> List<List<u8>> {
  var words: List<List<u8>> = [[]], at = 0
  while words[at].size < longest {
    for letter in letters { words.push(words[at] + [letter]) }
    at += 1
  }

  words
}

expect table_lcs("abcabba".bytes, "cbabac".bytes, (a, b) => a == b) == 4
expect all_words("ab", 3).size == 15
