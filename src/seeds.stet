// Finds where two downloads may agree, without comparing every file with every other.
//
// A seed is the hash of a stretch of readings that begins with a change of value. Sharing one is
// only a hint, and nothing is concluded from it. There are two kinds, and a `Seeds` holds one:
// - A download's own seeds, from `Seeds.of`, each cover a few consecutive changes of value. Only
//   some are kept, chosen by winnowing: of each few in a row, the one with the lowest rank. The
//   choice depends on the readings and their format alone, so two downloads of one format that
//   share enough to be joined always share one. They pick the pairs to compare, and serve for most
//   comparisons.
// - Full seeds, from `Seeds.full`, cover every stretch that's only just long enough to join two
//   downloads. They cost much more, so they're made only where `need_full_seeds` says.
part proofs/seeds

import parallel
import splitmix
import xxh
import ./download { Download, MinOverlap }
import ./runs { changes_before }
import ./values { Format }

// `at` is the index of the reading that makes the seed's first change of value.
pub data Seed { hash: Int, at: Size }

pub type Seeds {
  pub readonly in_order: List<Seed>,
  by_hash: List<Seed>,  // the same seeds, sorted by hash and then by position
}
  claim every seed in @in_order { @by_hash.has(seed) }
  claim every later, seed in @by_hash {
    every earlier in 0..later { @by_hash[earlier].hash <= seed.hash }
  }

// One of the two downloads in a comparison, with its index and the seeds that it's searched by.
pub data Side { id: Size, download: read Download, seeds: read Seeds }

// These only affect speed. A wider window keeps fewer seeds, and a longer seed is seldom shared by
// chance.
const widest_window = 8
const most_changes_in_seed = 24

// Returns how many seeds are in a window, and how many changes are in a seed.
fn window_and_span(min_overlap: MinOverlap) -> (Int, Int) {
  // A whole window of seeds has to fit in the fewest changes that an overlap can have.
  claim result.0 >= 1 and result.1 >= 1 and result.0 + result.1 <= min_overlap

  fewest_changes = min_overlap - 1
  window = min(fewest_changes.ceil_div(4), widest_window)
  (window, min(fewest_changes - window + 1, most_changes_in_seed))
}

// Whether these seeds include the chosen one of each window of the download.
pub spec fn Seeds.are_of(self, download: Download, min_overlap: MinOverlap) -> Bool {
  opaque

  (window, span) = window_and_span(min_overlap)
  every start in 0..download.changes.size - (window + span - 2) {
    any seed in @in_order {
      is_seed_at(seed, download, lowest_of(download, start, window), span)
    }
  }
}

pub spec fn Side.has_own_seeds(self, min_overlap: MinOverlap) -> Bool {
  @seeds.are_of(@download, min_overlap)
}

// A download's own seeds are few and short, so they're quick to make, but may be shared where no
// long stretch is.
pub fn Seeds.of(download: Download, min_overlap: MinOverlap) -> Seeds {
  claim result.are_of(download, min_overlap)

  (window, span) = window_and_span(min_overlap)
  changes = download.changes
  hashes = download.readings.map(reading => xxh.xxh64(reading))
  ranks = changes.map(at => hash_of(hashes[at - 1..at + 1]))
  var in_order = List<Seed>()
  for start in 0..changes.size - (window + span - 2) {
    invariant every done in 0..start {
      any seed in in_order {
        is_seed_at(seed, download, lowest_of(download, done, window), span)
      }
    }

    invariant in_order.is_empty()
      or is_seed_at(
        in_order[in_order.size - 1],
        download,
        lowest_of(download, start - 1, window),
        span,
      )

    lowest = ranks[start..start + window].find_min_by(rank => rank) else panic("a window is empty")
    prove every at in start..start + window { ranks[at] == rank_of(download, at) }
    prove start + lowest == lowest_of(download, start, window)
    at = changes[start + lowest]
    if in_order.last()?.at == at { continue }

    last_at = changes[start + lowest + span - 1]
    in_order.push(Seed { hash: hash_of(hashes[at - 1..last_at + 1]), at })
  }

  by_hash = in_order.sorted_by(seed => seed.hash)
  Seeds { in_order, by_hash }
}

pub fn Seeds.empty() -> Seeds { Seeds { in_order: [], by_hash: [] } }

// Whether there's a seed for each stretch that's only just long in both formats.
pub spec fn Seeds.are_full(
  self,
  download: Download,
  other_format: Format,
  min_overlap: MinOverlap,
) -> Bool {
  opaque

  every start in 0..download.readings.size {
    every end in start..download.readings.size + 1 {
      if is_just_long(download, other_format, start, end, min_overlap) {
        any seed in @in_order {
          seed.at == start + 1 and seed.hash == hash_between(download, start, end)
        }
      }
    }
  }
}

// A full seed is a whole stretch that's long both as the download is read and in the other format,
// and wouldn't be without its first reading or its last. So sharing one is enough to be joined.
pub fn Seeds.full(download: Download, other_format: Format, min_overlap: MinOverlap) -> Seeds {
  claim result.are_full(download, other_format, min_overlap)

  reread = download.read_as(other_format)
  hashes = download.readings.map(reading => xxh.xxh64(reading))
  var in_order = List<Seed>()
  var end = max(download.long_end(0, min_overlap), reread.long_end(0, min_overlap))
  for start in 0..hashes.size {
    invariant every at in 0..=hashes.size {
      is_long_in_both(download, other_format, start, at, min_overlap) == (end <= at)
    }

    invariant every done in 0..start {
      every at in done..hashes.size + 1 {
        if is_just_long(download, other_format, done, at, min_overlap) {
          any seed in in_order {
            seed.at == done + 1 and seed.hash == hash_between(download, done, at)
          }
        }
      }
    }

    next_end =
      max(download.long_end(start + 1, min_overlap), reread.long_end(start + 1, min_overlap))
    if end < next_end {
      // The stretch isn't long without its first reading, so in one of the formats, its second
      // makes its first change. That's where a seed of either kind is placed.
      in_order.push(Seed { hash: hash_of(hashes[start..end]), at: start + 1 })
    }

    end = next_end
  }

  by_hash = in_order.sorted_by(seed => seed.hash)
  Seeds { in_order, by_hash }
}

// Two downloads' own seeds say nothing if they were made in different formats. And if readings
// repeat, each seed has many twins, and every one may be a near miss. The twin of a full seed never
// is.
pub fn need_full_seeds(here: Side, there: Side) -> Bool {
  here.download.format != there.download.format
    or here.seeds.twin_count(there.seeds)
      > here.download.readings.size + there.download.readings.size
}

fn hash_of(reading_hashes: [u64]) -> Int {
  var hash: u64 = 0
  for each in reading_hashes { hash = splitmix.mix(hash ^ each) }
  Int(hash >> 1)
}

// The seeds with this hash, at reading `start` or later, in order of position.
pub fn Seeds.matching(self, hash: Int, start: Int = 0) -> [Seed] {
  claim if start == 0 {
    every seed in @in_order { seed.hash != hash or result.has(seed) }
  }

  rest = @by_hash[@by_hash.partition_point(seed => (seed.hash, seed.at) < (hash, start))..]
  rest[..rest.partition_point(seed => seed.hash == hash)]
}

// The number of ways to pair one of these seeds with one of the other's that has the same hash.
fn Seeds.twin_count(self, other: Seeds) -> Int {
  if @in_order.size > other.in_order.size { return other.twin_count(self) }

  @in_order.sum(seed => other.matching(seed.hash).size)
}

// The places in the other download, in rising order, where an overlap that includes this one's
// first reading may start.
pub fn Seeds.starts_in(self, other: Seeds) -> List<Size> {
  first = @in_order.first() else return []
  other.matching(first.hash, first.at).map(twin => Size(twin.at - first.at))
}

// Those of these seeds that have a twin among the other's, in order of position. It goes through
// the other's seeds, and not through these.
pub fn Seeds.shared_with(self, other: Seeds) -> List<Seed> {
  claim every seed in @in_order {
    if other.has_hash(seed.hash) { result.has(seed) }
  }

  var hashes = other.by_hash.map(seed => seed.hash)
  hashes.dedup()

  var found = List<Seed>()
  for index, hash in hashes {
    invariant every seed in @in_order { not hashes[..index].has(seed.hash) or found.has(seed) }

    found.extend(@matching(hash))
  }

  found.sorted_by(seed => seed.at)
}

pub spec fn Seeds.has_hash(self, hash: Int) -> Bool {
  any seed in @in_order { seed.hash == hash }
}

pub spec fn has_pair(pairs: [(Size, Size)], a: Int, b: Int) -> Bool {
  any pair in pairs {
    (pair.0 == a and pair.1 == b) or (pair.0 == b and pair.1 == a)
  }
}

// The indexes of every two downloads that share a seed, sorted, with the lower index first.
pub fn candidate_pairs(seeds: [Seeds]) -> List<(Size, Size)> {
  claim every a, one in seeds {
    every b, other in seeds {
      every seed in one.in_order {
        if a != b and other.has_hash(seed.hash) { has_pair(result, a, b) }
      }
    }
  }

  pairs_within(groups_of(index_of(seeds)))
}

// Each seed's hash, with the index of its download, in order of hash.
fn index_of(seeds: [Seeds]) -> List<(Int, Size)> {
  claim is_by_hash(result)
  claim every id, each in seeds {
    every seed in each.in_order { result.has((seed.hash, id)) }
  }

  var index = List<(Int, Size)>()
  for id, each in seeds {
    invariant every done, own in seeds[..id] {
      every seed in own.in_order { index.has((seed.hash, done)) }
    }

    for seed in each.in_order { index.push((seed.hash, id)) }
  }

  parallel.sort_by_int(edit index, ((hash, _)) => hash)
  index
}

// Neighboring seeds are mostly held by the same downloads, so each group is paired off once.
fn groups_of(index: [(Int, Size)]) -> Set<List<Size>> {
  proved require is_by_hash(index)
  claim every one in index {
    every other in index {
      if one.0 == other.0 {
        any group in result { group.has(one.1) and group.has(other.1) }
      }
    }
  }

  var groups = Set<List<Size>>()
  chunks = index.chunks_by(((hash, _)) => hash)
  for count, holders in chunks {
    invariant every chunk in chunks[..count] {
      any group in groups {
        every entry in chunk { group.has(entry.1) }
      }
    }

    var group = holders.map(((_, id)) => id)
    group.dedup()
    groups.add(group)
  }

  prove every one in index {
    every other in index {
      if one.0 == other.0 {
        any chunk in chunks { chunk.has(one) and chunk.has(other) }
      }
    }
  } by {
    are_in_one_chunk(index, one, other)
  }

  groups
}

fn pairs_within(groups: Set<List<Size>>) -> List<(Size, Size)> {
  claim every group in groups {
    every a in group {
      every b in group { a == b or has_pair(result, a, b) }
    }
  }

  var pairs = Set<(Size, Size)>()
  for group in groups {
    invariant every done in groups { _rest.has(done) or is_paired(done, done.size, pairs) }

    spec before_group = pairs
    for position, later in group {
      invariant every pair in before_group { pairs.has(pair) }
      invariant is_paired(group, position, pairs)

      spec before_later = pairs
      for count, earlier in group[..position] {
        invariant every pair in before_later { pairs.has(pair) }
        invariant every at in 0..count { pairs.has((group[at], later)) }

        pairs.add((earlier, later))
      }
    }
  }

  sorted = pairs.keys().sorted()
  prove every pair in pairs { sorted.has(pair) }
  sorted
}
