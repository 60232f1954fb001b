// Says what it takes for a download to be redundant, and checks that from the readings themselves.
import ./download { Download, MinOverlap }
import ./overlaps { Stretch }

// Some of a download's readings, and where they are in the download whose index is `holder`.
pub data Piece { holder: Size, stretch: Stretch }

pub type Verdict = keep | redundant(cover: List<Piece>)

// The rule. The pieces of each cover follow one another from the download's first reading to its
// last, and each shares a long stretch with the one before it. Each is an exact copy of readings in
// a download that's kept, and that has no other reading where this download has one.
pub spec fn are_justified(downloads: [Download], verdicts: [Verdict], min_overlap: Int) -> Bool {
  verdicts.size == downloads.size and every id, verdict in verdicts {
    if verdict is :redundant(cover) {
      covers(downloads, verdicts, downloads[id], cover, min_overlap)
    }
  }
}

pub spec fn covers(
  downloads: [Download],
  verdicts: [Verdict],
  download: Download,
  cover: [Piece],
  min_overlap: Int,
) -> Bool {
  cover.size > 0
    and reach(cover, cover.size) == download.readings.size
    and every index, piece in cover {
      piece.stretch.here <= reach(cover, index) < reach(cover, index + 1)
        and is_joined(download, cover, index, min_overlap)
        and is_kept_copy(downloads, verdicts, download, piece)
        and never_disagrees(downloads, download, piece)
    }
}

// Whether this piece starts within the one before it, and shares a long stretch with it. The first
// piece has to be long itself.
pub spec fn is_joined(download: Download, cover: [Piece], index: Int, min_overlap: Int) -> Bool {
  piece = cover.get(index) else return false
  before = cover.get(index - 1) else piece
  before.stretch.here <= piece.stretch.here
    and download.is_long(piece.stretch.here, before.stretch.here + before.stretch.size, min_overlap)
}

// Where the first `count` pieces end.
pub spec fn reach(cover: [Piece], count: Int) -> Int {
  if cover.get(count - 1) is some(piece) { piece.stretch.here + piece.stretch.size } else { 0 }
}

pub spec fn is_kept_copy(
  downloads: [Download],
  verdicts: [Verdict],
  download: Download,
  piece: Piece,
) -> Bool {
  (here, there, size) = (piece.stretch.here, piece.stretch.there, piece.stretch.size)
  piece.holder < downloads.size
    and verdicts.get(piece.holder) is some(:keep)
    and here + size <= download.readings.size
    and there + size <= downloads[piece.holder].readings.size
    and download.readings[here..here + size]
      == downloads[piece.holder].readings[there..there + size]
}

// Whether the holder agrees with the download wherever both have a reading, and not just in the
// piece.
spec fn never_disagrees(downloads: [Download], download: Download, piece: Piece) -> Bool {
  holder = downloads.get(piece.holder) else return false
  every at, reading in download.readings {
    if holder.readings.get(at - piece.stretch.here + piece.stretch.there) is some(theirs) {
      theirs == reading
    }
  }
}

// The harm to rule out, whatever the covers say: that a reading goes with the redundant files.
pub spec fn loses_no_reading(downloads: [Download], verdicts: [Verdict]) -> Bool {
  every download in downloads {
    every reading in download.readings { is_in_kept(downloads, verdicts, reading) }
  }
}

spec fn is_in_kept(downloads: [Download], verdicts: [Verdict], reading: [u8]) -> Bool {
  any id, holder in downloads {
    verdicts.get(id) is some(:keep) and holder.readings.has(reading)
  }
}

// Nothing is known of a download with no readings, so no other can stand in for it.
pub spec fn keeps_the_empty(downloads: [Download], verdicts: [Verdict]) -> Bool {
  every id, download in downloads {
    if download.readings.size == 0 { verdicts.get(id) is some(:keep) }
  }
}

// Checks the verdicts against the rule, however they were reached.
pub fn is_sound(downloads: [Download], verdicts: [Verdict], min_overlap: MinOverlap) -> Bool {
  claim if result { are_justified(downloads, verdicts, min_overlap) }
  claim if result { loses_no_reading(downloads, verdicts) }

  if verdicts.size != downloads.size { return false }

  for id, verdict in verdicts {
    if verdict is :redundant(cover)
        and not is_cover(downloads, verdicts, downloads[id], cover, min_overlap) {
      return false
    }
  }

  true
}

fn is_cover(
  downloads: [Download],
  verdicts: [Verdict],
  download: Download,
  cover: [Piece],
  min_overlap: MinOverlap,
) -> Bool {
  require verdicts.size == downloads.size
  claim if result { covers(downloads, verdicts, download, cover, min_overlap) }
  claim if result {
    every reading in download.readings { is_in_kept(downloads, verdicts, reading) }
  }

  var reached = 0
  for index, piece in cover {
    invariant reached == reach(cover, index) and reached <= download.readings.size
    invariant every at in 0..reached { is_in_kept(downloads, verdicts, download.readings[at]) }

    stretch = piece.stretch
    if stretch.here > reached or stretch.end_here() <= reached { return false }
    if not is_clean_copy(downloads, verdicts, download, piece) { return false }

    before = cover[max(index - 1, 0)].stretch
    if stretch.here < before.here { return false }
    if not download.can_join_by(stretch.here, before.end_here(), min_overlap) { return false }

    reached = stretch.end_here()
  }

  not cover.is_empty() and reached == download.readings.size
}

fn is_clean_copy(
  downloads: [Download],
  verdicts: [Verdict],
  download: Download,
  piece: Piece,
) -> Bool {
  require verdicts.size == downloads.size
  claim if result { is_kept_copy(downloads, verdicts, download, piece) }
  claim if result { never_disagrees(downloads, download, piece) }

  if verdicts.get(piece.holder) is not some(:keep) { return false }

  holder = downloads[piece.holder]
  stretch = piece.stretch
  ours = download.readings.slice(stretch.here, stretch.end_here()) else return false
  theirs = holder.readings.slice(stretch.there, stretch.end_there()) else return false
  ours == theirs and stretch.is_clean(download, holder)
}
