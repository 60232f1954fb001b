// A gauge's whole record is compared with thousands of its downloads, so a comparison mustn't go
// through all of a download that's much longer than the other. Three of its steps would, and each
// has its shortcut here: finding a clean start, trying seeds, and making full seeds. The shortcuts
// only affect speed and memory.
import parallel
import ./alignment { clean_start, clean_start_near }
import ./download { MinOverlap }
import ./seeds { Seed, Seeds, Side, need_full_seeds }
import ./values { Format }

// A shortcut has a cost of its own, so it's taken only if one side has over this many times as much
// to go through as the other.
const far_more = 16

fn is_much_longer(side: Side, other: Side) -> Bool {
  side.download.readings.size > far_more * other.download.readings.size
}

// The first index in `earlier` from which it agrees with `later` until one of them ends, if what
// they share there is long. Otherwise it's some index from which what they share isn't long.
pub fn find_clean_start(earlier: Side, later: Side, min_overlap: MinOverlap) -> Size {
  // Each download's seeds were made in its own format, so they say nothing of one in another.
  format = earlier.download.format
  hints = if later.download.format == format {
    later.seeds.starts_in(earlier.seeds)
  } else if is_much_longer(earlier, later) {
    Seeds.of(later.download.read_as(format), min_overlap).starts_in(earlier.seeds)
  } else {
    return clean_start(earlier.download.readings, later.download.readings)
  }

  clean_start_near(earlier.download.readings, later.download.readings, hints)
}

// Some of the seeds in `here`, in order of position, including each that has a twin in `there`.
pub fn seeds_to_try(here: Seeds, there: Seeds) -> List<Seed> {
  claim every seed in here.in_order {
    if there.has_hash(seed.hash) { result.has(seed) }
  }

  // The work here is for each seed, and a download that's mostly flat has few for its length.
  has_far_more_seeds = here.in_order.size > far_more * there.in_order.size
  if has_far_more_seeds { here.shared_with(there) } else { here.in_order }
}

// The full seeds of each download that's compared with many much shorter ones. Making them goes
// through the whole download, so that's done just once for each format. Those of every download
// would take too much memory to keep.
//
// Each key is a download's index, and the format of those that it's compared with.
pub type FullSeedCache { by_key: Map<(Size, Format), Frozen<Seeds>> }

// Whether all that's kept for this download is its full seeds.
pub spec fn FullSeedCache.serves(self, side: Side, min_overlap: MinOverlap) -> Bool {
  every key, full in @by_key {
    if key.0 == side.id { full.value.are_full(side.download, key.1, min_overlap) }
  }
}

// Full seeds that would be used fewer times than this aren't worth keeping.
const fewest_uses = 8

// `pairs` has the indexes of the downloads that will be compared.
pub fn FullSeedCache.of(
  sides: [Side],
  pairs: [(Size, Size)],
  min_overlap: MinOverlap,
) -> FullSeedCache {
  claim every id, side in sides {
    if side.id == id { result.serves(side, min_overlap) }
  }

  var uses = Map<(Size, Format), Int>()
  for (a, b) in pairs {
    (long, short) = if sides[a].download.readings.size > sides[b].download.readings.size {
      (sides[a], sides[b])
    } else {
      (sides[b], sides[a])
    }

    if is_much_longer(long, short) and need_full_seeds(long, short) {
      uses.increment((long.id, short.download.format))
    }
  }

  keys = uses.filter_map((key, count) => if count >= fewest_uses { key } else { none })
  made = parallel.map(keys, ((id, format)) => Seeds.full(sides[id].download, format, min_overlap))
  var by_key = Map<(Size, Format), Frozen<Seeds>>()
  for index, full in take made { by_key[keys[index]] = Frozen.of(full) }

  FullSeedCache { by_key }
}

// The download's full seeds, which are made now unless they were kept.
pub fn FullSeedCache.get_or_make(
  self,
  side: Side,
  other_format: Format,
  min_overlap: MinOverlap,
) -> Frozen<Seeds> {
  proved require @serves(side, min_overlap)
  claim result.value.are_full(side.download, other_format, min_overlap)

  @by_key.get((side.id, other_format))
    else Frozen.of(Seeds.full(side.download, other_format, min_overlap))
}
