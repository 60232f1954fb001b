import ./samples { Level, lines_of, parsed, rising }

// Each stretch that the two files share, as where it starts in each and its size.
fn shared_by(here: Str, there: Str, min_overlap: MinOverlap = 32) -> List<(Int, Int, Int)> {
  files: List<Text> = [here, there]
  find_overlaps(parsed(files), min_overlap)[0]
    .flat_map(overlap => overlap.stretches)
    .map(stretch => (Int(stretch.here), Int(stretch.there), Int(stretch.size)))
}

test "one download continues or contains another" {
  expect shared_by(rising(0, 100), rising(60, 150)) == [(60, 0, 40)]
  expect shared_by(rising(60, 150), rising(0, 100)) == [(0, 60, 40)]
  expect shared_by(rising(0, 100), rising(10, 50)) == [(10, 0, 40)]
}

test "an overlap has to be long enough" {
  expect shared_by(rising(0, 100), rising(68, 150)) == [(68, 0, 32)]
  expect shared_by(rising(0, 100), rising(69, 150)).is_empty()
}

test "one different byte ends a stretch" {
  altered = rising(0, 100).replace("\n50\n", "\n50 \n")
  expect shared_by(rising(0, 100), altered) == [(0, 0, 50), (51, 51, 49)]
}

test "readings that one copy lacks or has twice lie between two stretches" {
  expect shared_by(rising(0, 100), rising(0, 40) + rising(45, 100)) == [(0, 0, 40), (45, 40, 55)]
  expect shared_by(rising(0, 100), rising(0, 45) + rising(40, 100)) == [(0, 0, 45), (45, 50, 55)]
}

test "two dry gauges aren't joined, even if their clocks agree" {
  var dry = ""
  for minute in 0..600 { dry.add("2026-08-01 {minute / 60}:{minute % 60},0.00\n") }

  expect shared_by(rising(0, 50) + dry, dry + rising(100, 150), each(2, 32)).is_empty()
  expect shared_by(dry, dry, 2).is_empty()
}

// A slow model, which tries every two places to start.
fn share_enough(here: [Level], there: [Level], min_overlap: Int) -> Bool {
  for i in 0..here.size {
    for j in 0..there.size {
      if here[i..].common_prefix(there[j..]).chunks_by(level => level).size >= min_overlap {
        return true
      }
    }
  }

  false
}

type SmallMinimum = Int where 2 <= it <= 7

test "two downloads overlap exactly when they share enough" (
  parts: [List<Level>; 5],
  min_overlap: SmallMinimum,
) {
  here = parts[0] + parts[1] + parts[2]
  there = parts[3] + parts[1] + parts[4]
  shared = shared_by(lines_of(here), lines_of(there), min_overlap)
  expect shared.is_empty() == not share_enough(here, there, min_overlap)

  var done_here = 0, done_there = 0
  for (i, j, size) in shared {
    expect i >= done_here and j >= done_there
    expect here[i..i + size] == there[j..j + size]
    expect here[i..i + size].chunks_by(level => level).size >= min_overlap
    (done_here, done_there) = (i + size, j + size)
  }
}

test "a repeated stretch doesn't hide that one download continues another" {
  cycle = rising(0, 40)
  earlier = cycle + rising(100, 110) + cycle + rising(200, 210)
  later = cycle + rising(200, 250)
  expect shared_by(earlier, later) == [(50, 0, 50)]
  expect shared_by(later, earlier) == [(0, 50, 50)]
}

test "two downloads of one series overlap cleanly, however it repeats" (
  parts: [List<Level>; 3],
  is_contained: Bool,
  min_overlap: SmallMinimum,
) {
  if parts[1].chunks_by(level => level).size < min_overlap { return }

  (here, there) = if is_contained {
    (parts[1], parts[0] + parts[1] + parts[2])
  } else {
    (parts[0] + parts[1], parts[1] + parts[2])
  }

  shared = shared_by(lines_of(here), lines_of(there), min_overlap)
  expect shared.size == 1
  (i, j, size) = shared[0]
  expect size >= parts[1].size
  expect (i == 0 or j == 0) and (i + size == here.size or j + size == there.size)
}
