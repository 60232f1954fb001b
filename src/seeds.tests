import ./samples {
  Level, Row, Sensor, Stamps, around, file_of, parsed, parsed_samples, rising, run_count, sensed,
  stamped,
}

fn pairs_of(files: [Text], min_overlap: MinOverlap) -> List<(Size, Size)> {
  candidate_pairs(parsed(files).map(download => Seeds.of(download, min_overlap)))
}

test "only downloads that have readings in common are compared" {
  files = [rising(0, 100), rising(500, 600), rising(50, 150), rising(60, 100), ""]
  expect pairs_of(files, 32) == [(0, 2), (0, 3), (2, 3)]
}

test "the shortest overlap has a seed, wherever it starts" {
  for min_overlap in 2..50 {
    for start in 0..20 {
      expect pairs_of([rising(0, start + min_overlap), rising(start, 99)], min_overlap) == [(0, 1)]
    }
  }
}

test "a shared stretch has a seed, whatever surrounds it" (
  shared: List<Level>,
  sides: [List<Level>; 4],
) {
  stamps = each(Stamps.all)
  runs = run_count(stamped(shared, stamps))
  if runs < 2 { return }

  here = around(sides[0], shared, sides[1], stamps)
  there = around(sides[2], shared, sides[3], stamps)
  expect pairs_of([file_of(here), file_of(there)], runs) == [(0, 1)]
}

test "seeds stay short for the largest minimum" {
  expect pairs_of([rising(0, 99), rising(0, 99)], Int.max_value()) == [(0, 1)]
}

test "a full seed is a stretch that's only just long for both sensors" (
  rows: List<Row>,
  other: Sensor,
) {
  min_overlap = each(2, 3, 5)
  files = [sensed(rows, 0, none), sensed(rows, other, none)]
  downloads = parsed_samples(files)
  hashes = downloads[0].readings.map(reading => xxh.xxh64(reading))
  var expected = List<Seed>()
  for start in 0..rows.size {
    for end in start + 2..=rows.size {
      are_long = [(start, end), (start + 1, end), (start, end - 1)].map(((low, high)) => {
        files.all(file => run_count(file.readings[low..high]) >= min_overlap)
      })

      if are_long == [true, false, false] {
        expected.push(Seed { hash: hash_of(hashes[start..end]), at: start + 1 })
      }
    }
  }

  expect Seeds.full(downloads[0], downloads[1].format, min_overlap).in_order == expected
}
