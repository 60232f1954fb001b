// Lines up one list of readings with another, in time that's linear even if they repeat.

// Returns the first index in `earlier` from which it agrees with `later` until one of them ends.
// That's `earlier.size` if there's no other. This is the Knuth-Morris-Pratt search.
pub fn clean_start<T: Equal>(earlier: [T], later: [T]) -> Size {
  // borders[n] is the size of the longest part of later[..n] that both starts and ends it. It's
  // filled in as it's needed.
  var borders: List<Size> = [0, 0], matched: Size = 0
  for index, reading in earlier {
    if matched == later.size { return index - matched }

    matched = advance(later, borders, matched, reading)
    if matched == borders.size {
      borders.push(advance(later, borders, borders[matched - 1], later[matched - 1]))
    }
  }

  earlier.size - matched
}

// Given that the first `matched` items of `pattern` have just been seen, returns how many have been
// seen after `next`.
fn advance<T: Equal>(pattern: [T], borders: [Size], matched: Size, next: T) -> Size {
  var size = matched
  while pattern[size] != next {
    if size == 0 { return 0 }
    size = borders[size]
  }

  size + 1
}

test "it finds the start that trying each in turn would" (earlier: List<Bool>, later: List<Bool>) {
  var start = 0
  while not (earlier[start..].starts_with(later) or later.starts_with(earlier[start..])) {
    start += 1
  }

  expect clean_start(earlier, later) == start
}
