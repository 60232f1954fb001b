// Finds the long stretches on which two downloads agree, and confirms them byte for byte.
part proofs/overlaps

import parallel
import ./download { Download, MinOverlap, more_is_still_long }
import ./seeds {
  Seeds, Side, candidate_pairs, has_pair, need_full_seeds, shared_stretch_has_a_full_seed,
  shared_stretch_has_a_seed,
}
import ./shortcuts { FullSeedCache, find_clean_start, seeds_to_try }
import ./values { Format }

// `size` readings that two downloads have in common, from index `here` in one and `there` in the
// other.
pub data Stretch { here: Size, there: Size, size: Size }

pub fn Stretch.end_here(self) -> Int { @here + @size }
pub fn Stretch.end_there(self) -> Int { @there + @size }
fn Stretch.flipped(self) -> Stretch { Stretch { here: @there, there: @here, size: @size } }

// Whether the two downloads agree everywhere that both have a reading, when they're lined up by
// this stretch. Then one contains the other, or continues it.
pub fn Stretch.is_clean(self, here: Download, there: Download) -> Bool {
  (@here == 0 or @there == 0)
    and (@end_here() == here.readings.size or @end_there() == there.readings.size)
}

// The readings are the same in both downloads, byte for byte, are as many as the minimum asks for,
// and aren't one repeated value, as each of the two is read.
pub spec fn Stretch.is_confirmed(self, here: Download, there: Download, min_overlap: Int) -> Bool {
  opaque

  @here + @size <= here.readings.size
    and @there + @size <= there.readings.size
    and here.readings[@here..@here + @size] == there.readings[@there..@there + @size]
    and here.is_long(@here, @here + @size, min_overlap)
    and there.is_long(@there, @there + @size, min_overlap)
    and here.varies(@here, @here + @size)
    and there.varies(@there, @there + @size)
}

pub spec fn Stretch.is_long_match(self, here: Download, there: Download, min_overlap: Int) -> Bool {
  here.matches(@here, there, @there, @size)
    and here.is_long(@here, @here + @size, min_overlap)
    and there.is_long(@there, @there + @size, min_overlap)
}

// Whether two downloads have a long stretch in common, anywhere in either.
pub spec fn share_long_stretch(here: Download, there: Download, min_overlap: Int) -> Bool {
  opaque

  any stretch: Stretch { stretch.is_long_match(here, there, min_overlap) }
}

// What a download shares with the one whose index is `other`. There's at least one stretch, and
// each comes after the one before it in both downloads. A clean stretch is the only one.
pub data Overlap { other: Size, stretches: List<Stretch> }

pub spec fn Overlap.is_confirmed(
  self,
  here: Download,
  downloads: [Download],
  min_overlap: Int,
) -> Bool {
  @other < downloads.size
    and @stretches.size > 0
    and every stretch in @stretches { stretch.is_confirmed(here, downloads[@other], min_overlap) }
}

// Whether `overlaps` has a list for each download, and all that's in them is confirmed.
pub spec fn are_confirmed(
  overlaps: [List<Overlap>],
  downloads: [Download],
  min_overlap: Int,
) -> Bool {
  overlaps.size == downloads.size and every id, own in overlaps {
    every overlap in own { overlap.is_confirmed(downloads[id], downloads, min_overlap) }
  }
}

// Whether the download with index `id` has an overlap with the one with index `other`.
pub spec fn is_linked(overlaps: [List<Overlap>], id: Int, other: Int) -> Bool {
  0 <= id < overlaps.size and any overlap in overlaps[id] { overlap.other == other }
}

// Whether each overlap is listed from both of its sides.
pub spec fn are_mutual(overlaps: [List<Overlap>]) -> Bool {
  every id, own in overlaps {
    every overlap in own { is_linked(overlaps, overlap.other, id) }
  }
}

// Whether every two downloads that share a long stretch have an overlap.
pub spec fn are_complete(
  overlaps: [List<Overlap>],
  downloads: [Download],
  min_overlap: Int,
) -> Bool {
  every a, here in downloads {
    every b, there in downloads {
      if a != b and share_long_stretch(here, there, min_overlap) { is_linked(overlaps, a, b) }
    }
  }
}

// Returns each download's overlaps, in order of `other`. Each is listed from both of its sides.
pub fn find_overlaps(downloads: [Download], min_overlap: MinOverlap) -> List<List<Overlap>> {
  claim are_confirmed(result, downloads, min_overlap)
  claim are_mutual(result)
  claim are_complete(result, downloads, min_overlap)

  seeds = parallel.map(downloads, download => Seeds.of(download, min_overlap))
  pairs = pairs_to_compare(downloads, seeds, min_overlap)
  sides =
    List.filled_by(downloads.size, id => Side { id, download: downloads[id], seeds: seeds[id] })
  cache = FullSeedCache.of(sides, pairs, min_overlap)
  shared = parallel.map(pairs, ((a, b)) => compare(sides[a], sides[b], cache, min_overlap))

  var overlaps = List.filled(downloads.size, List<Overlap>())
  for index, stretches in shared {
    invariant every done, pair in pairs[..index] {
      shared[done].is_empty()
        or (is_linked(overlaps, pair.0, pair.1) and is_linked(overlaps, pair.1, pair.0))
    }

    (a, b) = pairs[index]
    if not stretches.is_empty() {
      add_overlap(edit overlaps, downloads, min_overlap, a, Overlap { other: b, stretches })
    }
  }

  prove every a, here in downloads {
    every b, there in downloads {
      if a != b and share_long_stretch(here, there, min_overlap) { is_linked(overlaps, a, b) }
    }
  } by {
    sharing_is_mutual(here, there, min_overlap)
  }

  overlaps
}

// The indexes of the downloads that may overlap, sorted, with the lower index first.
fn pairs_to_compare(
  downloads: [Download],
  seeds: [Seeds],
  min_overlap: MinOverlap,
) -> List<(Size, Size)> {
  proved require seeds.size == downloads.size
    and every id, own in seeds { own.are_of(downloads[id], min_overlap) }
  claim every a, here in downloads {
    every b, there in downloads {
      if a != b and share_long_stretch(here, there, min_overlap) { has_pair(result, a, b) }
    }
  }

  var pairs = candidate_pairs(seeds)
  prove every a, here in downloads {
    every b, there in downloads {
      if a != b and here.format == there.format and share_long_stretch(here, there, min_overlap) {
        has_pair(pairs, a, b)
      }
    }
  } by {
    sharing_shows_in_seeds(
      Side { id: a, download: here, seeds: seeds[a] },
      Side { id: b, download: there, seeds: seeds[b] },
      min_overlap,
    )
  }

  formats = Set.of(downloads.map(download => download.format)).keys()
  if formats.size <= 1 { return pairs }

  prove every download in downloads { formats.has(download.format) }
  for index in 1..formats.size {
    invariant are_paired_within(formats[..index], pairs, downloads, min_overlap)

    mixed = mixed_pairs(downloads, formats[index], formats[..index], min_overlap)
    proof one_more_format(formats, index, pairs, mixed, downloads, min_overlap)
    pairs.extend(mixed)
  }

  spec unsorted = pairs
  pairs.sort()
  pairs.dedup()
  prove every pair in unsorted { pairs.has(pair) }
  pairs
}

// The downloads that may overlap, where one has this format and the other has one of `others`.
// Their own seeds may differ. But the stretch has to be long in this format, so they share a seed
// if both are read in it.
fn mixed_pairs(
  downloads: [Download],
  format: Format,
  others: [Format],
  min_overlap: MinOverlap,
) -> List<(Size, Size)> {
  claim are_paired_across(format, others, result, downloads, min_overlap)

  seeds = parallel.map(downloads, download => {
    if download.format != format and not others.has(download.format) { return Seeds.empty() }

    Seeds.of(download.read_as(format), min_overlap)
  })

  prove every a, here in downloads {
    every b, there in downloads {
      if here.format == format
          and others.has(there.format)
          and share_long_stretch(here, there, min_overlap) {
        any seed in seeds[a].in_order { seeds[b].has_hash(seed.hash) }
      }
    }
  } by {
    sharing_holds_in_one_format(
      here,
      there,
      here.read_as(format),
      there.read_as(format),
      min_overlap,
    )
    sharing_shows_in_seeds(
      Side { id: a, download: here.read_as(format), seeds: seeds[a] },
      Side { id: b, download: there.read_as(format), seeds: seeds[b] },
      min_overlap,
    )
  }

  candidate_pairs(seeds)
    .filter(((a, b)) => (downloads[a].format == format) != (downloads[b].format == format))
}

// Adds an overlap of the download with index `id` to the lists of both its downloads.
fn add_overlap(
  edit overlaps: List<List<Overlap>>,
  downloads: [Download],
  min_overlap: MinOverlap,
  id: Size,
  take overlap: Overlap,
) {
  proved require are_confirmed(overlaps, downloads, min_overlap)
  proved require id < downloads.size and overlap.is_confirmed(downloads[id], downloads, min_overlap)
  claim are_confirmed(overlaps, downloads, min_overlap)
  claim if are_mutual(old overlaps) { are_mutual(overlaps) }
  claim is_linked(overlaps, id, overlap.other) and is_linked(overlaps, overlap.other, id)
  claim every a: Int {
    every b: Int {
      if is_linked(old overlaps, a, b) { is_linked(overlaps, a, b) }
    }
  }

  mirrored = Overlap { other: id, stretches: overlap.stretches.map(Stretch.flipped) }
  overlaps[overlap.other].push(mirrored)
  overlaps[id].push(overlap)
}

// If readings repeat, two downloads can be lined up in several ways. The longest clean one is best,
// since any other would show a disagreement that needn't be there.
fn compare(
  here: Side,
  there: Side,
  cache: FullSeedCache,
  min_overlap: MinOverlap,
) -> List<Stretch> {
  proved require cache.serves(here, min_overlap) and cache.serves(there, min_overlap)
  claim every stretch in result {
    stretch.is_confirmed(here.download, there.download, min_overlap)
  }

  claim if here.has_own_seeds(min_overlap)
      and there.has_own_seeds(min_overlap)
      and share_long_stretch(here.download, there.download, min_overlap) {
    not result.is_empty()
  }

  ours = here.download
  theirs = there.download
  var clean = List<Stretch>()
  start_here = find_clean_start(here, there, min_overlap)
  if try_join(ours, start_here, theirs, 0, min_overlap) is some(stretch) { clean.push(stretch) }

  start_there = find_clean_start(there, here, min_overlap)
  if try_join(ours, 0, theirs, start_there, min_overlap) is some(stretch) { clean.push(stretch) }

  if clean.max_by(stretch => stretch.size) is some(longest) { return [longest] }

  if need_full_seeds(here, there) {
    our_seeds = cache.get_or_make(here, theirs.format, min_overlap)
    their_seeds = cache.get_or_make(there, ours.format, min_overlap)
    full_here = Side { ..here, seeds: our_seeds.value }
    full_there = Side { ..there, seeds: their_seeds.value }
    proof sharing_shows_in_full_seeds(full_here, full_there, min_overlap)
    return stretches_in_order(full_here, full_there, min_overlap)
  }

  proof sharing_shows_in_seeds(here, there, min_overlap)
  stretches_in_order(here, there, min_overlap)
}

// Goes through both downloads from the start, and takes each long stretch that comes after the
// last one.
fn stretches_in_order(here: Side, there: Side, min_overlap: MinOverlap) -> List<Stretch> {
  claim every stretch in result {
    stretch.is_confirmed(here.download, there.download, min_overlap)
  }

  claim if have_useful_seed(here, there, min_overlap) { not result.is_empty() }

  ours = here.download
  theirs = there.download
  var stretches = List<Stretch>(), done_here = 0, done_there = 0
  to_try = seeds_to_try(here.seeds, there.seeds)
  for index, seed in to_try {
    invariant not stretches.is_empty() or (done_here == 0 and done_there == 0)

    // Until a stretch is found, no seed that's been tried lies in one.
    invariant not stretches.is_empty() or every tried in to_try[..index] {
      every twin in there.seeds.in_order {
        twin.hash != tried.hash
          or not is_in_long_match(ours, tried.at, theirs, twin.at, min_overlap)
      }
    }

    // A seed takes in the reading before its first change, so that has to be unused too.
    if not stretches.is_empty() and seed.at <= done_here { continue }

    twins = there.seeds.matching(seed.hash, done_there)
    for count, twin in twins {
      invariant not stretches.is_empty() or every tried in twins[..count] {
        not is_in_long_match(ours, seed.at, theirs, tried.at, min_overlap)
      }

      before = ours.readings[done_here..seed.at].common_suffix(theirs.readings[done_there..twin.at])
      if stretches.is_empty() {
        proof match_reaches_back(ours, seed.at, theirs, twin.at, before.size, min_overlap)
      }

      stretch = try_join(ours, seed.at - before.size, theirs, twin.at - before.size, min_overlap)
        else continue
      stretches.push(stretch)
      (done_here, done_there) = (stretch.end_here(), stretch.end_there())
      break
    }
  }

  stretches
}

// Compares the readings from these two places on, and returns all that agree if that's enough to
// join the downloads.
fn try_join(
  here: Download,
  start_here: Size,
  there: Download,
  start_there: Size,
  min_overlap: MinOverlap,
) -> Stretch? {
  claim if result is some(stretch) { stretch.is_confirmed(here, there, min_overlap) }
  claim if starts_long_match(here, start_here, there, start_there, min_overlap) {
    result is not none
  }

  size = here.readings[start_here..].common_prefix(there.readings[start_there..]).size

  // This takes in any long match that starts here, so it's long if one is.
  proof longest_match_is_long(here, start_here, there, start_there, size, min_overlap)
  if not here.can_join_by(start_here, start_here + size, min_overlap) { return none }
  if not there.can_join_by(start_there, start_there + size, min_overlap) { return none }

  Stretch { here: start_here, there: start_there, size }
}
