// Checks that a redundant download's holders take over its place in its chain. They have its
// readings, but a stretch that's long in its format needn't be long in theirs, and a part of an
// overlap needn't be long for the download on the other side. With one format, both always are.
import ./download { Download, MinOverlap }
import ./overlaps { Overlap, Stretch }
import ./verdicts { Piece, Verdict }

// The download has `shared` in common with `other`. If the part of that which lies in the piece is
// long for the download, it's long for the piece's holder and for the other too. If all three have
// one format, that goes without saying.
pub spec fn takes_over(
  downloads: [Download],
  id: Int,
  piece: Piece,
  other: Int,
  shared: Stretch,
  min_overlap: Int,
) -> Bool {
  held = piece.stretch
  (start, end) =
    (max(held.here, shared.here), min(held.here + held.size, shared.here + shared.size))
  (to_holder, to_other) = (held.there - held.here, shared.there - shared.here)
  0 <= id < downloads.size
    and piece.holder < downloads.size
    and 0 <= other < downloads.size
    and if downloads[id].is_long(start, end, min_overlap)
        and not have_one_format(downloads[id], downloads[piece.holder], downloads[other]) {
          downloads[piece.holder].is_long(start + to_holder, end + to_holder, min_overlap)
            and downloads[other].is_long(start + to_other, end + to_other, min_overlap)
        }
}

spec fn have_one_format(a: Download, b: Download, c: Download) -> Bool {
  a.format == b.format and a.format == c.format
}

// The holders take over each of the download's overlaps, and are joined to one another.
pub spec fn hands_over(
  downloads: [Download],
  id: Int,
  own: [Overlap],
  cover: [Piece],
  min_overlap: Int,
) -> Bool {
  every piece in cover {
    every next in cover {
      takes_over(downloads, id, piece, next.holder, next.stretch, min_overlap)
    }
      and every overlap in own {
        every shared in overlap.stretches {
          takes_over(downloads, id, piece, overlap.other, shared, min_overlap)
        }
      }
  }
}

pub spec fn are_handed_over(
  downloads: [Download],
  overlaps: [List<Overlap>],
  verdicts: [Verdict],
  min_overlap: Int,
) -> Bool {
  every id, verdict in verdicts {
    if verdict is :redundant(cover) {
      id < overlaps.size and hands_over(downloads, id, overlaps[id], cover, min_overlap)
    }
  }
}

// Checks every redundant download's cover, however it was reached.
pub fn keeps_every_link(
  downloads: [Download],
  overlaps: [List<Overlap>],
  verdicts: [Verdict],
  min_overlap: MinOverlap,
) -> Bool {
  claim if result { are_handed_over(downloads, overlaps, verdicts, min_overlap) }

  for id, verdict in verdicts {
    if verdict is :redundant(cover)
        and not can_hand_over(downloads, id, overlaps[id], cover, min_overlap) {
      return false
    }
  }

  true
}

// `own` is the overlaps of the download with index `id`.
pub fn can_hand_over(
  downloads: [Download],
  id: Size,
  own: [Overlap],
  cover: [Piece],
  min_overlap: MinOverlap,
) -> Bool {
  claim if result { hands_over(downloads, id, own, cover, min_overlap) }

  cover.all(piece => {
    cover.all(next => can_take_over(downloads, id, piece, next.holder, next.stretch, min_overlap))
      and own.all(overlap => {
        overlap.stretches.all(
          shared => can_take_over(downloads, id, piece, overlap.other, shared, min_overlap)
        )
      })
  })
}

fn can_take_over(
  downloads: [Download],
  id: Size,
  piece: Piece,
  other: Size,
  shared: Stretch,
  min_overlap: MinOverlap,
) -> Bool {
  require piece.stretch.end_there() <= downloads[piece.holder].readings.size
  require shared.end_there() <= downloads[other].readings.size
  claim if result { takes_over(downloads, id, piece, other, shared, min_overlap) }

  download = downloads[id]
  holder = downloads[piece.holder]
  neighbor = downloads[other]
  if holder.format == download.format and neighbor.format == download.format { return true }

  held = piece.stretch
  (start, end) = (max(held.here, shared.here), min(held.end_here(), shared.end_here()))
  if not download.can_join_by(start, end, min_overlap) { return true }

  (to_holder, to_other) = (held.there - held.here, shared.there - shared.here)
  holder.can_join_by(start + to_holder, end + to_holder, min_overlap)
    and neighbor.can_join_by(start + to_other, end + to_other, min_overlap)
}
