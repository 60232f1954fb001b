// Finds where two downloads may agree, without comparing every file with every other.
//
// A seed is the hash of a few consecutive changes of value, with all the readings between them.
// Only some are kept, chosen by winnowing: of each few in a row, the one with the lowest rank. The
// choice depends on the readings alone, so two downloads that share enough to be joined always
// share a seed. A shared seed is only a hint, and nothing is concluded from it.
import parallel
import splitmix
import xxh
import ./download { Download, MinOverlap }

// `at` is the index of the reading that makes the seed's first change of value.
pub data Seed { hash: Int, at: Size }

pub type Seeds {
  pub readonly in_order: List<Seed>,
  by_hash: List<Seed>,  // the same seeds, sorted by hash and then by position
}

// These only affect speed. A wider window keeps fewer seeds, and a longer seed is seldom shared by
// chance.
const widest_window = 8
const most_changes_in_seed = 24

pub fn Seeds.of(download: Download, min_overlap: MinOverlap) -> Seeds {
  // A whole window of seeds has to fit in the fewest changes that an overlap can have.
  fewest_changes = min_overlap - 1
  window = min(fewest_changes.ceil_div(4), widest_window)
  span = min(fewest_changes - window + 1, most_changes_in_seed)

  changes = download.changes
  hashes = download.readings.map(reading => xxh.xxh64(reading))
  ranks = changes.map(at => hash_of(hashes[at - 1..at + 1]))
  var in_order = List<Seed>()
  for start in 0..changes.size - (window + span - 2) {
    lowest = ranks[start..start + window].find_min_by(rank => rank) else panic("a window is empty")
    at = changes[start + lowest]
    if in_order.last()?.at == at { continue }

    last_at = changes[start + lowest + span - 1]
    in_order.push(Seed { hash: hash_of(hashes[at - 1..last_at + 1]), at })
  }

  by_hash = in_order.sorted_by(seed => seed.hash)
  Seeds { in_order, by_hash }
}

fn hash_of(reading_hashes: [u64]) -> Int {
  var hash: u64 = 0
  for each in reading_hashes { hash = splitmix.mix(hash ^ each) }
  Int(hash >> 1)
}

// The seeds with this hash, at reading `start` or later, in order of position.
pub fn Seeds.matching(self, hash: Int, start: Int = 0) -> [Seed] {
  rest = @by_hash[@by_hash.partition_point(seed => (seed.hash, seed.at) < (hash, start))..]
  rest[..rest.partition_point(seed => seed.hash == hash)]
}

// False only if no overlap with the other download can include this one's first reading.
pub fn Seeds.may_start_in(self, other: Seeds) -> Bool {
  @in_order.first() is some(seed) and not other.matching(seed.hash).is_empty()
}

// The indexes of every two downloads that share a seed, sorted, with the lower index first.
pub fn candidate_pairs(seeds: [Seeds]) -> List<(Size, Size)> {
  var index = List<(Int, Size)>()
  for id, each in seeds {
    for seed in each.in_order { index.push((seed.hash, id)) }
  }

  parallel.sort_by_int(edit index, ((hash, _)) => hash)

  // Neighboring seeds are mostly held by the same downloads, so each group is paired off once.
  var groups = Set<List<Size>>()
  for holders in index.chunks_by(((hash, _)) => hash) {
    var group = holders.map(((_, id)) => id)
    group.dedup()
    groups.add(group)
  }

  var pairs = Set<(Size, Size)>()
  for group in groups {
    for position, later in group {
      for earlier in group[..position] { pairs.add((earlier, later)) }
    }
  }

  pairs.keys().sorted()
}
