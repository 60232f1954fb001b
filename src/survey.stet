// Runs each stage of the survey on the downloads, which it refers to by their indexes.
import ./breaks { Break, find_breaks }
import ./chains { Chain, are_apart, find_chains }
import ./divergences { Divergence, find_divergences }
import ./download { Download, MinOverlap, Place }
import ./ends { Ends, find_ends }
import ./kept_chains { chain_survives, survives }
import ./overlaps {
  Overlap, are_confirmed, find_overlaps, share_long_stretch, sharing_takes_a_long_download,
}
import ./selection { select }
import ./stations { Home, home_of, station_of }
import ./verdicts { Verdict, are_justified, keeps_the_empty, loses_no_reading }

pub data Survey {
  downloads: [Download],
  overlaps: List<List<Overlap>>,  // for each download
  verdicts: List<Verdict>,        // for each download
  misfiled: Set<Size>,
  chains: List<Chain>,
  homes: List<Home>,     // for each chain
  unplaced: List<Size>,  // the downloads that are too short or too flat to be in any chain
}

pub fn Survey.of(
  downloads: [Download],
  min_overlap: MinOverlap,
  station_depth: Size = 1,
) -> Survey {
  claim are_confirmed(result.overlaps, downloads, min_overlap)
  claim are_justified(downloads, result.verdicts, min_overlap)
  claim loses_no_reading(downloads, result.verdicts)
  claim keeps_the_empty(downloads, result.verdicts)

  // The chains are just the groups of downloads that overlaps join.
  claim are_apart(result.chains) and every chain in result.chains {
    chain.is_whole(result.overlaps) and chain.is_connected(result.overlaps)
  }

  claim every id, download in downloads {
    if download.is_long(0, download.readings.size, min_overlap) {
      any chain in result.chains { chain.has(id) }
    }
  }

  // The harm to rule out is that two downloads of one gauge are parted.
  claim every a, here in downloads {
    every b, there in downloads {
      if share_long_stretch(here, there, min_overlap) {
        any chain in result.chains { chain.has(a) and chain.has(b) }
      }
    }
  }

  // Removing the redundant downloads breaks no chain.
  claim every chain in result.chains { survives(chain, downloads, result.verdicts, min_overlap) }

  var placed = List<Size>(), unplaced = List<Size>()
  for id, download in downloads {
    invariant every earlier, each in downloads[..id] {
      if each.is_long(0, each.readings.size, min_overlap) { placed.has(earlier) }
    }

    if download.can_be_joined(min_overlap) { placed.push(id) } else { unplaced.push(id) }
  }

  overlaps = find_overlaps(downloads, min_overlap)
  chains = find_chains(placed, downloads, overlaps)
  prove every a, here in downloads {
    every b, there in downloads {
      if share_long_stretch(here, there, min_overlap) {
        any chain in chains { chain.has(a) and chain.has(b) }
      }
    }
  } by {
    sharing_takes_a_long_download(here, there, min_overlap)
  }

  stations = downloads.map(download => station_of(download.name, station_depth))
  homes = chains.map(chain => home_of(chain, stations))

  var misfiled = Set<Size>()
  for index, chain in chains {
    for member in chain.members {
      if homes[index].is_misfiled(stations[member.id]) { misfiled.add(member.id) }
    }
  }

  verdicts = select(downloads, overlaps, chains, misfiled, min_overlap)
  prove every chain in chains { survives(chain, downloads, verdicts, min_overlap) } by {
    chain_survives(chain, downloads, overlaps, verdicts, min_overlap)
  }

  Survey { downloads, overlaps, verdicts, misfiled, chains, homes, unplaced }
}

pub fn Survey.is_kept(self, id: Size) -> Bool { @verdicts[id] is :keep }

// The overlap with the kept download that this one continues. If there are several, it's the
// longest.
pub fn Survey.predecessor(self, id: Size) -> Overlap? {
  @overlaps[id]
    .filter(overlap => {
      stretch = overlap.stretches[0]
      @is_kept(overlap.other)
        and stretch.here == 0
        and stretch.end_there() == @downloads[overlap.other].readings.size
    })
    .max_by(overlap => overlap.stretches[0].size)
}

// The breaks in each station's record, in order of station.
pub fn Survey.breaks(self) -> List<Break> {
  var ends_by_station = Map<Text, List<Ends>>()
  for index, home in @homes {
    :station(name, _) = home else continue
    ends = find_ends(index, @chains[index], @downloads, @overlaps, @verdicts)
    ends_by_station.get_or_insert(name, []).push(ends)
  }

  var found = List<Break>()
  for station in ends_by_station.keys().sorted() {
    found.append(find_breaks(ends_by_station[station]))
  }

  found
}

pub fn Survey.reading_at(self, place: Place) -> [u8] { @downloads[place.id].readings[place.at] }

// A redundant download agrees with those that hold it, so its divergences would repeat theirs.
pub fn Survey.divergences(self) -> List<Divergence> {
  var found = List<Divergence>()
  for id, overlaps in @overlaps {
    for overlap in overlaps {
      if id < overlap.other and @is_kept(id) and @is_kept(overlap.other) {
        found.append(find_divergences(@downloads, id, overlap))
      }
    }
  }

  found
}
