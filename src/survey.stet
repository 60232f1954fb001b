// Runs each stage of the survey on the downloads, which it refers to by their indexes.
import ./chains { Chain, find_chains }
import ./download { Download, MinOverlap }
import ./overlaps { Overlap, find_overlaps }
import ./selection { select }
import ./verdicts { Verdict }

pub data Survey {
  downloads: [Download],
  overlaps: List<List<Overlap>>,  // for each download
  verdicts: List<Verdict>,        // for each download
  chains: List<Chain>,
  unplaced: List<Size>,  // the downloads that are too short or too flat to be in any chain
}

pub fn Survey.of(downloads: [Download], min_overlap: MinOverlap) -> Survey {
  var placed = List<Size>(), unplaced = List<Size>()
  for id, download in downloads {
    if download.can_be_joined(min_overlap) { placed.push(id) } else { unplaced.push(id) }
  }

  overlaps = find_overlaps(downloads, min_overlap)
  chains = find_chains(placed, downloads, overlaps)
  verdicts = select(downloads, overlaps, chains, min_overlap)
  Survey { downloads, overlaps, verdicts, chains, unplaced }
}

// The overlap with the kept download that this one continues. If there are several, it's the
// longest.
pub fn Survey.predecessor(self, id: Size) -> Overlap? {
  @overlaps[id]
    .filter(overlap => {
      stretch = overlap.stretches[0]
      @verdicts[overlap.other] is :keep
        and stretch.here == 0
        and stretch.end_there() == @downloads[overlap.other].readings.size
    })
    .max_by(overlap => overlap.stretches[0].size)
}
