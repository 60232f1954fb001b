// Says what it takes for a download to be redundant, and checks that from the readings themselves.
import ./download { Download }
import ./overlaps { Stretch }

// Some of a download's readings, and where they are in the download whose index is `holder`.
pub data Piece { holder: Size, stretch: Stretch }

pub type Verdict = keep | redundant(cover: List<Piece>)

// The rule. The pieces of each cover follow one another from the download's first reading to its
// last, with no gap, and each is an exact copy of readings in a download that's kept.
pub spec fn are_justified(downloads: [Download], verdicts: [Verdict]) -> Bool {
  verdicts.size == downloads.size and every id, verdict in verdicts {
    if verdict is :redundant(cover) { covers(downloads, verdicts, downloads[id], cover) }
  }
}

spec fn covers(
  downloads: [Download],
  verdicts: [Verdict],
  download: Download,
  cover: [Piece],
) -> Bool {
  reach(cover, cover.size) == download.readings.size and every index, piece in cover {
    piece.stretch.here <= reach(cover, index) < reach(cover, index + 1)
      and is_kept_copy(downloads, verdicts, download, piece)
  }
}

// Where the first `count` pieces end.
spec fn reach(cover: [Piece], count: Int) -> Int {
  if cover.get(count - 1) is some(piece) { piece.stretch.here + piece.stretch.size } else { 0 }
}

spec fn is_kept_copy(
  downloads: [Download],
  verdicts: [Verdict],
  download: Download,
  piece: Piece,
) -> Bool {
  (here, there, size) = (piece.stretch.here, piece.stretch.there, piece.stretch.size)
  piece.holder < downloads.size
    and verdicts.get(piece.holder) is some(:keep)
    and here + size <= download.readings.size
    and there + size <= downloads[piece.holder].readings.size
    and download.readings[here..here + size]
      == downloads[piece.holder].readings[there..there + size]
}

// The harm to rule out, whatever the covers say: that a reading goes with the redundant files.
pub spec fn loses_no_reading(downloads: [Download], verdicts: [Verdict]) -> Bool {
  every download in downloads {
    every reading in download.readings { is_in_kept(downloads, verdicts, reading) }
  }
}

spec fn is_in_kept(downloads: [Download], verdicts: [Verdict], reading: [u8]) -> Bool {
  any id, holder in downloads {
    verdicts.get(id) is some(:keep) and holder.readings.has(reading)
  }
}

// Whether every redundant download's readings appear, in order, in downloads that are kept.
pub fn is_sound(downloads: [Download], verdicts: [Verdict]) -> Bool {
  claim if result { are_justified(downloads, verdicts) }
  claim if result { loses_no_reading(downloads, verdicts) }

  if verdicts.size != downloads.size { return false }

  for id, verdict in verdicts {
    if verdict is :redundant(cover) and not is_cover(downloads, verdicts, downloads[id], cover) {
      return false
    }
  }

  true
}

fn is_cover(
  downloads: [Download],
  verdicts: [Verdict],
  download: Download,
  cover: [Piece],
) -> Bool {
  require verdicts.size == downloads.size
  claim if result { covers(downloads, verdicts, download, cover) }
  claim if result {
    every reading in download.readings { is_in_kept(downloads, verdicts, reading) }
  }

  var reached = 0
  for index, piece in cover {
    invariant reached == reach(cover, index) and reached <= download.readings.size
    invariant every at in 0..reached { is_in_kept(downloads, verdicts, download.readings[at]) }

    stretch = piece.stretch
    if stretch.here > reached or stretch.end_here() <= reached { return false }
    if verdicts.get(piece.holder) is not some(:keep) { return false }

    ours = download.readings.slice(stretch.here, stretch.end_here()) else return false
    theirs =
      downloads[piece.holder].readings.slice(stretch.there, stretch.end_there()) else return false
    if ours != theirs { return false }

    reached = stretch.end_here()
  }

  reached == download.readings.size
}
