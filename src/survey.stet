// Runs each stage of the survey on the downloads, which it refers to by their indexes.
import ./chains { Chain, find_chains }
import ./download { Download, MinOverlap }
import ./overlaps { Overlap, find_overlaps }
import ./selection { select }
import ./verdicts { Verdict }

pub data Survey {
  downloads: [Download],
  overlaps: List<List<Overlap>>,  // for each download
  verdicts: List<Verdict>,        // for each download
  chains: List<Chain>,
  unplaced: List<Size>,  // the downloads that are too short or too flat to be in any chain
}

pub fn Survey.of(downloads: [Download], min_overlap: MinOverlap) -> Survey {
  var placed = List<Size>(), unplaced = List<Size>()
  for id, download in downloads {
    if download.can_be_joined(min_overlap) { placed.push(id) } else { unplaced.push(id) }
  }

  overlaps = find_overlaps(downloads, min_overlap)
  chains = find_chains(placed, downloads, overlaps)
  verdicts = select(downloads, overlaps, chains, min_overlap)
  Survey { downloads, overlaps, verdicts, chains, unplaced }
}
