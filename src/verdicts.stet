// Says what it takes for a download to be redundant, and checks that from the readings themselves.
import ./download { Download }
import ./overlaps { Stretch }

// Some of a download's readings, and where they are in the download whose index is `holder`.
pub data Piece { holder: Size, stretch: Stretch }

pub type Verdict = keep | redundant(cover: List<Piece>)

// Whether every redundant download's readings appear, in order, in downloads that are kept.
pub fn is_sound(downloads: [Download], verdicts: [Verdict]) -> Bool {
  if verdicts.size != downloads.size { return false }

  for id, verdict in verdicts {
    if verdict is :redundant(cover) and not is_cover(downloads, verdicts, downloads[id], cover) {
      return false
    }
  }

  true
}

fn is_cover(
  downloads: [Download],
  verdicts: [Verdict],
  download: Download,
  cover: [Piece],
) -> Bool {
  require verdicts.size == downloads.size

  var reached = 0
  for piece in cover {
    stretch = piece.stretch
    if stretch.here > reached or stretch.end_here() <= reached { return false }
    if verdicts.get(piece.holder) is not some(:keep) { return false }

    ours = download.readings.slice(stretch.here, stretch.end_here()) else return false
    theirs =
      downloads[piece.holder].readings.slice(stretch.there, stretch.end_there()) else return false
    if ours != theirs { return false }

    reached = stretch.end_here()
  }

  reached == download.readings.size
}
