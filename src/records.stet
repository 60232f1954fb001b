// A record is a download that's compared with many that are much shorter. Making full seeds goes
// through a whole download, so a record's are made just once for each format. Those of every
// download would take too much memory to keep.
import parallel
import ./download { MinOverlap }
import ./seeds { Seeds, Side, is_much_longer, need_full_seeds }
import ./values { Format }

// Each key is a record's index, and the format of the downloads that it's compared with.
pub type FullSeedCache { by_key: Map<(Size, Format), Frozen<Seeds>> }

// Whether all that's kept for this download is its full seeds.
pub spec fn FullSeedCache.serves(self, side: Side, min_overlap: MinOverlap) -> Bool {
  every key, full in @by_key {
    if key.0 == side.id { full.value.are_full(side.download, key.1, min_overlap) }
  }
}

// This only affects speed and memory.
const fewest_uses = 8

// `pairs` has the indexes of the downloads that will be compared.
pub fn FullSeedCache.of(
  sides: [Side],
  pairs: [(Size, Size)],
  min_overlap: MinOverlap,
) -> FullSeedCache {
  claim every id, side in sides {
    if side.id == id { result.serves(side, min_overlap) }
  }

  var uses = Map<(Size, Format), Int>()
  for (a, b) in pairs {
    (long, short) = if sides[a].download.readings.size > sides[b].download.readings.size {
      (sides[a], sides[b])
    } else {
      (sides[b], sides[a])
    }

    if is_much_longer(long.download.readings.size, short.download.readings.size)
        and need_full_seeds(long, short) {
      uses.increment((long.id, short.download.format))
    }
  }

  keys = uses.filter_map((key, count) => if count >= fewest_uses { key } else { none })
  made = parallel.map(keys, ((id, format)) => Seeds.full(sides[id].download, format, min_overlap))
  var by_key = Map<(Size, Format), Frozen<Seeds>>()
  for index, full in take made { by_key[keys[index]] = Frozen.of(full) }

  FullSeedCache { by_key }
}

// The download's full seeds, which are made now unless it's a record.
pub fn FullSeedCache.get_or_make(
  self,
  side: Side,
  other_format: Format,
  min_overlap: MinOverlap,
) -> Frozen<Seeds> {
  proved require @serves(side, min_overlap)
  claim result.value.are_full(side.download, other_format, min_overlap)

  @by_key.get((side.id, other_format))
    else Frozen.of(Seeds.full(side.download, other_format, min_overlap))
}
