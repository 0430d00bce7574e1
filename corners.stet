// How the grid looks from the corner that a search starts at.

import ./lcs { Equality, first_item, from_the_start, is_pair, lcs }

pub type Direction = forward | backward

// The index of the item that a search comes to after it has passed some others.
pub inline fn Direction.index(self, passed: Int, size: Size) -> Int {
  match self {
    :forward => passed
    :backward => size - 1 - passed
  }
}

// The items that a search has still to come to after it has passed some.
pub inline fn Direction.rest<T>(self, items: [T], passed: Int) -> [T] {
  match self {
    :forward => items[passed..]
    :backward => items[..items.size - passed]
  }
}

pub spec fn Direction.opposite(self) -> Direction {
  if self is :forward { :backward } else { :forward }
}

// The most that can be kept of the x and y items that are nearest to a search's corner.
pub spec fn best<T: Exact>(
  a: [T],
  b: [T],
  equal: Equality<T>,
  direction: Direction,
  x: Int,
  y: Int,
) -> Int {
  match direction {
    :forward => lcs(a, b, equal, 0, 0, x, y)
    :backward => lcs(a, b, equal, a.size - x, b.size - y, a.size, b.size)
  }
}

// Whether the items match that a search comes to after it has passed x and y others.
pub spec fn is_next_pair<T: Exact>(
  a: [T],
  b: [T],
  equal: Equality<T>,
  direction: Direction,
  x: Int,
  y: Int,
) -> Bool {
  match direction {
    :forward => is_pair(a, b, equal, x, y)
    :backward => is_pair(a, b, equal, a.size - 1 - x, b.size - 1 - y)
  }
}

// The table's rule holds in both directions.
pub proof fn best_step<T: Exact>(
  a: [T],
  b: [T],
  equal: Equality<T>,
  direction: Direction,
  x: Int,
  y: Int,
) {
  spec here = best(a, b, equal, direction, x, y)
  spec left = best(a, b, equal, direction, x - 1, y)
  spec above = best(a, b, equal, direction, x, y - 1)
  spec diagonal = best(a, b, equal, direction, x - 1, y - 1)

  claim left <= here and above <= here and here <= diagonal + 1
  claim if x > 0 and y > 0 {
    here
      == if is_next_pair(a, b, equal, direction, x - 1, y - 1) {
        diagonal + 1
      } else {
        max(left, above)
      }
  }

  if direction is :backward {
    first_item(a, b, equal, a.size - x + 1, b.size - y, a.size, b.size)
    first_item(a, b, equal, a.size - x, b.size - y + 1, a.size, b.size)
    if x > 0 and y > 0 {
      from_the_start(a, b, equal, a.size - x, b.size - y, a.size, b.size)
    }
  }
}
