// A record is a download that's compared with many that are much shorter. Making full seeds goes
// through a whole download, so a record's are made just once for each format. Those of every
// download would take too much memory to keep.
import parallel
import ./download { Download, MinOverlap }
import ./seeds { Seeds, is_much_longer, need_full_seeds }
import ./values { Format }

// Each key is a record's index, and the format of the downloads that it's compared with.
pub type Records { by_key: Map<(Size, Format), Frozen<Seeds>> }

pub spec fn Records.are_of(self, downloads: [Download], min_overlap: MinOverlap) -> Bool {
  every key, full in @by_key {
    key.0 < downloads.size and full.value.are_full(downloads[key.0], key.1, min_overlap)
  }
}

// This only affects speed and memory.
const fewest_uses = 8

// `pairs` has the indexes of the downloads that will be compared.
pub fn Records.of(
  downloads: [Download],
  seeds: [Seeds],
  pairs: [(Size, Size)],
  min_overlap: MinOverlap,
) -> Records {
  claim result.are_of(downloads, min_overlap)

  var uses = Map<(Size, Format), Int>()
  for (a, b) in pairs {
    (long, short) = if downloads[a].readings.size > downloads[b].readings.size {
      (a, b)
    } else {
      (b, a)
    }

    if is_much_longer(downloads[long].readings.size, downloads[short].readings.size)
        and need_full_seeds(downloads[long], seeds[long], downloads[short], seeds[short]) {
      uses.increment((long, downloads[short].format))
    }
  }

  keys = uses.filter_map((key, count) => if count >= fewest_uses { key } else { none })
  made = parallel.map(keys, ((id, format)) => Seeds.full(downloads[id], format, min_overlap))
  var by_key = Map<(Size, Format), Frozen<Seeds>>()
  for index, full in take made { by_key[keys[index]] = Frozen.of(full) }

  Records { by_key }
}

// The full seeds of the download with index `id`, which are made now unless it's a record.
pub fn Records.full_seeds(
  self,
  downloads: [Download],
  id: Size,
  other_format: Format,
  min_overlap: MinOverlap,
) -> Frozen<Seeds> {
  proved require id < downloads.size and @are_of(downloads, min_overlap)
  claim result.value.are_full(downloads[id], other_format, min_overlap)

  @by_key.get((id, other_format))
    else Frozen.of(Seeds.full(downloads[id], other_format, min_overlap))
}
