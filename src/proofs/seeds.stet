// Why no two downloads that share a long stretch are passed over.
part of seeds

// Two downloads that share a long stretch have the same seed at the same place in it.
pub proof fn shared_stretch_has_a_seed(
  here: Side,
  start_here: Int,
  there: Side,
  start_there: Int,
  size: Int,
  min_overlap: MinOverlap,
) {
  require here.has_own_seeds(min_overlap), there.has_own_seeds(min_overlap)
  require here.download.format == there.download.format
  require here.download.matches(start_here, there.download, start_there, size),
    here.download.is_long(start_here, start_here + size, min_overlap)
  claim any seed in here.seeds.in_order {
    start_here <= seed.at < start_here + size and any twin in there.seeds.in_order {
      twin.hash == seed.hash and twin.at - start_there == seed.at - start_here
    }
  }

  ours = here.download
  theirs = there.download
  (window, span) = window_and_span(min_overlap)
  first = changes_before(ours.readings, start_here + 1, ours.format)
  other_first = changes_before(theirs.readings, start_there + 1, theirs.format)
  prove every offset in 0..min_overlap - 1 {
    line_up(ours, start_here, first + offset, theirs, start_there, other_first + offset, size)
  } by {
    changes_line_up(ours, start_here, theirs, start_there, size, offset, min_overlap)
  }

  prove every offset in 0..window {
    rank_of(ours, first + offset) == rank_of(theirs, other_first + offset)
  } by {
    same_hash(ours, start_here, first + offset, theirs, start_there, other_first + offset, size, 1)
  }

  same_lowest(ours, first, theirs, other_first, window)
  chosen = lowest_of(ours, first, window) - first
  same_hash(ours, start_here, first + chosen, theirs, start_there, other_first + chosen, size, span)
  prove line_up(
    ours,
    start_here,
    first + (window + span - 2),
    theirs,
    start_there,
    other_first + (window + span - 2),
    size,
  )

  prove any twin in there.seeds.in_order {
    is_seed_at(twin, theirs, lowest_of(theirs, other_first, window), span)
  }
}

// So do their full seeds, whatever their formats. Take readings off either end of the stretch until
// it's only just long.
pub proof fn shared_stretch_has_a_full_seed(
  here: Side,
  start_here: Int,
  there: Side,
  start_there: Int,
  size: Int,
  min_overlap: MinOverlap,
) {
  require here.seeds.are_full(here.download, there.download.format, min_overlap),
    there.seeds.are_full(there.download, here.download.format, min_overlap)
  require here.download.matches(start_here, there.download, start_there, size)
  require here.download.is_long(start_here, start_here + size, min_overlap),
    there.download.is_long(start_there, start_there + size, min_overlap)
  decreases size
  claim any seed in here.seeds.in_order {
    start_here <= seed.at < start_here + size and any twin in there.seeds.in_order {
      twin.hash == seed.hash and twin.at - start_there == seed.at - start_here
    }
  }

  ours = here.download
  theirs = there.download
  (end_here, end_there) = (start_here + size, start_there + size)
  if is_long_in_both(ours, theirs.format, start_here + 1, end_here, min_overlap) {
    shared_stretch_has_a_full_seed(
      here,
      start_here + 1,
      there,
      start_there + 1,
      size - 1,
      min_overlap,
    )
  } else if is_long_in_both(ours, theirs.format, start_here, end_here - 1, min_overlap) {
    shared_stretch_has_a_full_seed(here, start_here, there, start_there, size - 1, min_overlap)
  } else {
    prove is_just_long(ours, theirs.format, start_here, end_here, min_overlap)
    prove is_just_long(theirs, ours.format, start_there, end_there, min_overlap)
    prove hash_between(ours, start_here, end_here) == hash_between(theirs, start_there, end_there)
  }
}

spec fn is_long_in_both(
  download: Download,
  other_format: Format,
  start: Int,
  end: Int,
  min_overlap: Int,
) -> Bool {
  0 <= start <= end <= download.readings.size
    and runs.run_count(download.readings[start..end], download.format) >= min_overlap
    and runs.run_count(download.readings[start..end], other_format) >= min_overlap
}

spec fn is_just_long(
  download: Download,
  other_format: Format,
  start: Int,
  end: Int,
  min_overlap: Int,
) -> Bool {
  is_long_in_both(download, other_format, start, end, min_overlap)
    and not is_long_in_both(download, other_format, start + 1, end, min_overlap)
    and not is_long_in_both(download, other_format, start, end - 1, min_overlap)
}

spec fn hash_between(download: Download, start: Int, end: Int) -> Int {
  opaque

  if not (0 <= start <= end <= download.readings.size) { return 0 }
  hash_of(download.readings.map(reading => xxh.xxh64(reading))[start..end])
}

spec fn is_by_hash(index: [(Int, Size)]) -> Bool {
  every later, entry in index {
    every earlier in 0..later { index[earlier].0 <= entry.0 }
  }
}

// Whether every two of the group's first `count` downloads are a pair.
spec fn is_paired(group: [Size], count: Int, pairs: Set<(Size, Size)>) -> Bool {
  every position, later in group {
    position >= count or every at in 0..position { pairs.has((group[at], later)) }
  }
}

proof fn are_in_one_chunk(index: [(Int, Size)], one: (Int, Size), other: (Int, Size)) {
  require is_by_hash(index), index.has(one), index.has(other), one.0 == other.0
  decreases index.size
  claim any chunk in index.chunks_by(((hash, _)) => hash) { chunk.has(one) and chunk.has(other) }

  chunks = index.chunks_by(((hash, _)) => hash)
  size = chunks[0].size
  if one.0 != index[0].0 { are_in_one_chunk(index[size..], one, other) }
}

// The hash of `span` changes from the one with this index, with all the readings between them.
spec fn hash_from(download: Download, index: Int, span: Int) -> Int {
  opaque

  first = download.changes.get(index) else return 0
  last = download.changes.get(index + span - 1) else return 0
  if not (0 < first <= last < download.readings.size) { return 0 }
  hash_of(download.readings.map(reading => xxh.xxh64(reading))[first - 1..last + 1])
}

spec fn rank_of(download: Download, index: Int) -> Int { hash_from(download, index, 1) }

spec fn is_seed_at(seed: Seed, download: Download, index: Int, span: Int) -> Bool {
  download.changes.get(index) == seed.at and seed.hash == hash_from(download, index, span)
}

// Of `window` changes from `start`, the first that has the lowest rank.
spec fn lowest_of(download: Download, start: Int, window: Int) -> Int {
  decreases window
  claim start <= result < start + max(window, 1)
  claim every index in start..start + window {
    rank_of(download, result) <= rank_of(download, index)
  }

  claim every index in start..result { rank_of(download, result) < rank_of(download, index) }

  if window <= 1 { return start }
  (best, last) = (lowest_of(download, start, window - 1), start + window - 1)
  if rank_of(download, last) < rank_of(download, best) { last } else { best }
}

proof fn same_lowest(here: Download, first: Int, there: Download, other_first: Int, window: Int) {
  require every offset in 0..window {
    rank_of(here, first + offset) == rank_of(there, other_first + offset)
  }

  decreases window
  claim lowest_of(here, first, window) - first
    == lowest_of(there, other_first, window) - other_first

  if window > 1 { same_lowest(here, first, there, other_first, window - 1) }
}

// Whether the changes with these indexes are at the same place inside a shared stretch.
spec fn line_up(
  here: Download,
  start_here: Int,
  index: Int,
  there: Download,
  start_there: Int,
  other_index: Int,
  size: Int,
) -> Bool {
  0 <= index < here.changes.size
    and 0 <= other_index < there.changes.size
    and start_here < here.changes[index] < start_here + size
    and here.changes[index] - start_here == there.changes[other_index] - start_there
}

proof fn changes_line_up(
  here: Download,
  start_here: Int,
  there: Download,
  start_there: Int,
  size: Int,
  offset: Int,
  min_overlap: MinOverlap,
) {
  require here.matches(start_here, there, start_there, size),
    here.is_long(start_here, start_here + size, min_overlap)
  require here.format == there.format, 0 <= offset < min_overlap - 1
  claim line_up(
    here,
    start_here,
    changes_before(here.readings, start_here + 1, here.format) + offset,
    there,
    start_there,
    changes_before(there.readings, start_there + 1, there.format) + offset,
    size,
  )

  format = here.format
  index = changes_before(here.readings, start_here + 1, format) + offset
  other_index = changes_before(there.readings, start_there + 1, format) + offset
  runs.runs_in_part(here.readings, format, start_here, start_here + size)
  runs.change_is_before(here.changes, here.readings, format, index, start_here + size)
  runs.change_is_before(here.changes, here.readings, format, index, start_here + 1)

  // Both downloads have as many changes before this one, and up to it.
  place = here.changes[index] - start_here
  runs.changes_in_part(here.readings, format, start_here, start_here + size, place)
  runs.changes_in_part(there.readings, format, start_there, start_there + size, place)
  runs.change_is_before(there.changes, there.readings, format, other_index, start_there + place)
  runs.change_is_before(there.changes, there.readings, format, other_index, start_there + place + 1)
}

proof fn same_hash(
  here: Download,
  start_here: Int,
  index: Int,
  there: Download,
  start_there: Int,
  other_index: Int,
  size: Int,
  span: Int,
) {
  require here.matches(start_here, there, start_there, size), span >= 1
  require line_up(here, start_here, index, there, start_there, other_index, size)
  require line_up(
    here,
    start_here,
    index + span - 1,
    there,
    start_there,
    other_index + span - 1,
    size,
  )
  claim hash_from(here, index, span) == hash_from(there, other_index, span)

  (first, last) = (here.changes[index], here.changes[index + span - 1])
  (other_first, other_last) = (there.changes[other_index], there.changes[other_index + span - 1])
  prove first <= last

  // Both hashes are of the same readings.
  prove here.readings[first - 1..last + 1] == there.readings[other_first - 1..other_last + 1]
}
