// Picks a small set of downloads that holds every reading.
import ./chains { Chain }
import ./download { Download, MinOverlap }
import ./handover { are_handed_over, can_hand_over, keeps_every_link }
import ./overlaps { Overlap }
import ./verdicts { Piece, Verdict, are_justified, is_sound, loses_no_reading }

// Returns a verdict for each download. It starts by keeping them all, and tries to drop each in
// turn.
pub fn select(
  downloads: [Download],
  overlaps: [List<Overlap>],
  chains: [Chain],
  misfiled: Set<Size>,
  min_overlap: MinOverlap,
) -> List<Verdict> {
  claim are_justified(downloads, result, min_overlap) and loses_no_reading(downloads, result)
  claim are_handed_over(downloads, overlaps, result, min_overlap)

  pieces = List.filled_by(downloads.size, id => clean_pieces(downloads, id, overlaps[id]))
  order = drop_order(downloads, pieces, chains, misfiled)
  var turns = List.filled(downloads.size, 0)
  for turn, id in order { turns[id] = turn }

  var selection = Selection {
    downloads,
    overlaps,
    pieces,
    turns,
    min_overlap,
    verdicts: List.filled(downloads.size, Verdict.keep),
  }

  for id in order { selection.try_to_drop(id) }

  verdicts = take selection.verdicts
  if not is_sound(downloads, verdicts, min_overlap) {
    panic("a redundant download isn't held by those kept")
  }

  if not keeps_every_link(downloads, overlaps, verdicts, min_overlap) {
    panic("a chain needs a redundant download")
  }

  verdicts
}

// Only a copy that agrees with a download throughout can stand in for it. Otherwise the one good
// copy could be dropped in favor of two that are damaged in different places.
fn clean_pieces(downloads: [Download], id: Size, overlaps: [Overlap]) -> List<Piece> {
  overlaps
    .map(overlap => Piece { holder: overlap.other, stretch: overlap.stretches[0] })
    .filter(piece => piece.stretch.is_clean(downloads[id], downloads[piece.holder]))
}

// Downloads that lie inside a longer one go first, and then the rest from the start of each chain.
// Where all copies agree, that leaves as few as possible. Of identical copies, the one that stays
// is under the right station if any is, and then the first by name.
fn drop_order(
  downloads: [Download],
  pieces: [List<Piece>],
  chains: [Chain],
  misfiled: Set<Size>,
) -> List<Size> {
  var inner = List<Size>(), outer = List<Size>()
  for chain in chains {
    members =
      chain.members.sorted_by(each => (each.start, each.end, not misfiled.has(each.id), -each.id))
    for member in members {
      size = downloads[member.id].readings.size
      is_inner = pieces[member.id].any(piece => {
        piece.stretch.size == size and downloads[piece.holder].readings.size > size
      })

      if is_inner { inner.push(member.id) } else { outer.push(member.id) }
    }
  }

  inner + outer
}

// Each list has an item for each download.
type Selection {
  downloads: [Download],
  overlaps: [List<Overlap>],
  pieces: [List<Piece>],  // the parts of it that others could stand in for
  turns: [Int],           // its place in the order of dropping
  min_overlap: MinOverlap,
  verdicts: List<Verdict>,
}

// A download can go only if it has a cover, and so does every one that relied on it.
fn Selection.try_to_drop(edit self, id: Size) {
  var affected: List<Size> = [id]
  for neighbor in @pieces[id] {
    if @verdicts[neighbor.holder] is :redundant(cover) and cover.any(piece => piece.holder == id) {
      affected.push(neighbor.holder)
    }
  }

  var covers = List<List<Piece>>()
  for each in affected { covers.push(@find_cover(each, without: id) else return) }
  for index, cover in take covers { @verdicts[affected[index]] = :redundant(cover) }
}

// Covers the download from its start, each time with the piece that reaches furthest. A piece has
// to share enough with the one before it to be joined to it, so that the chain holds together
// without this download.
fn Selection.find_cover(self, id: Size, without: Size) -> List<Piece>? {
  download = @downloads[id]
  usable = @pieces[id].filter(piece => piece.holder != without and @verdicts[piece.holder] is :keep)
  var cover = List<Piece>(), reached = 0
  while reached < download.readings.size {
    choices = usable.filter(piece => {
      start = piece.stretch.here
      connects = if reached == 0 {
        start == 0
      } else {
        download.can_join_by(start, reached, @min_overlap)
      }

      connects and piece.stretch.end_here() > reached
    })

    // In a tie, the holder whose turn is last is the least likely to need replacing.
    best = try choices.max_by(piece => (piece.stretch.end_here(), @turns[piece.holder]))
    cover.push(best)
    reached = best.stretch.end_here()
  }

  if can_hand_over(@downloads, id, @overlaps[id], cover, @min_overlap) { cover } else { none }
}
