// Runs each stage of the survey on the downloads, which it refers to by their indexes.
import ./chains { Chain, find_chains }
import ./download { Download, MinOverlap }
import ./overlaps { Overlap, find_overlaps }
import ./selection { select }
import ./stations { Home, home_of, station_of }
import ./verdicts { Verdict }

pub data Survey {
  downloads: [Download],
  overlaps: List<List<Overlap>>,  // for each download
  verdicts: List<Verdict>,        // for each download
  misfiled: Set<Size>,
  chains: List<Chain>,
  homes: List<Home>,     // for each chain
  unplaced: List<Size>,  // the downloads that are too short or too flat to be in any chain
}

pub fn Survey.of(
  downloads: [Download],
  min_overlap: MinOverlap,
  station_depth: Size = 1,
) -> Survey {
  var placed = List<Size>(), unplaced = List<Size>()
  for id, download in downloads {
    if download.can_be_joined(min_overlap) { placed.push(id) } else { unplaced.push(id) }
  }

  overlaps = find_overlaps(downloads, min_overlap)
  chains = find_chains(placed, downloads, overlaps)
  stations = downloads.map(download => station_of(download.name, station_depth))
  homes = chains.map(chain => home_of(chain, stations))

  var misfiled = Set<Size>()
  for index, chain in chains {
    for member in chain.members {
      if homes[index].is_misfiled(stations[member.id]) { misfiled.add(member.id) }
    }
  }

  verdicts = select(downloads, overlaps, chains, misfiled, min_overlap)
  Survey { downloads, overlaps, verdicts, misfiled, chains, homes, unplaced }
}

// The overlap with the kept download that this one continues. If there are several, it's the
// longest.
pub fn Survey.predecessor(self, id: Size) -> Overlap? {
  @overlaps[id]
    .filter(overlap => {
      stretch = overlap.stretches[0]
      @verdicts[overlap.other] is :keep
        and stretch.here == 0
        and stretch.end_there() == @downloads[overlap.other].readings.size
    })
    .max_by(overlap => overlap.stretches[0].size)
}
