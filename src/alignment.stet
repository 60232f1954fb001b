// Lines up one list of readings with another, in time that's linear even if they repeat.

// Returns the first index in `earlier` from which it agrees with `later` until one of them ends.
// That's `earlier.size` if there's no other. This is the Knuth-Morris-Pratt search.
pub fn clean_start<T: Equal>(earlier: [T], later: [T]) -> Size {
  // borders[n] is the size of the longest part of later[..n] that both starts and ends it. It's
  // filled in as it's needed.
  var borders: List<Size> = [0, 0], matched: Size = 0
  for index, reading in earlier {
    if matched == later.size { return index - matched }

    matched = advance(later, borders, matched, reading)
    if matched == borders.size {
      borders.push(advance(later, borders, borders[matched - 1], later[matched - 1]))
    }
  }

  earlier.size - matched
}

// The same, but it searches only near `hints`, which are indexes in `earlier` in rising order. So
// it may pass over a start that isn't one of them.
pub fn clean_start_near<T: Equal>(earlier: [T], later: [T], hints: [Size]) -> Size {
  var searched = 0
  for hint in hints {
    if hint < searched { continue }

    // A start in the first half has room for all of `later`.
    part = earlier[hint..].first_items(2 * later.size)
    start = clean_start(part, later)
    if start <= later.size or hint + part.size == earlier.size { return hint + start }

    searched = hint + start
  }

  earlier.size
}

// Given that the first `matched` items of `pattern` have just been seen, returns how many have been
// seen after `next`.
fn advance<T: Equal>(pattern: [T], borders: [Size], matched: Size, next: T) -> Size {
  var size = matched
  while pattern[size] != next {
    if size == 0 { return 0 }
    size = borders[size]
  }

  size + 1
}

test "clean_start finds the start that trying each in turn would" (
  earlier: List<Bool>,
  later: List<Bool>,
) {
  var start = 0
  while not (earlier[start..].starts_with(later) or later.starts_with(earlier[start..])) {
    start += 1
  }

  expect clean_start(earlier, later) == start
}

test "clean_start_near finds a clean start that's no later than any that's hinted" (
  readings: List<(Bool, Bool)>,
  later: List<Bool>,
) {
  earlier = readings.map(((reading, _)) => reading)
  hints = List.filled_by(readings.size, at => Size(at)).filter(at => readings[at].1)
  for size in 0..=later.size {
    part = later[..size]
    start = clean_start_near(earlier, part, hints)
    expect clean_start(earlier[start..], part) == 0
    expect hints.all(hint => hint >= start or clean_start(earlier[hint..], part) > 0)
  }
}
